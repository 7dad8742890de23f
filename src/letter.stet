import ./address { Address }
import ./routing { Destination }
import ./spool { Stored }

// A message, who it's for, and where to offer it.
pub data Letter { sender: Address?, to: List<Address>, stored: Stored, destination: Destination }
