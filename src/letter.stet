import ./address { Address }
import ./spool { Stored }

// A message and who to offer it to.
pub data Letter { sender: Address?, to: List<Address>, stored: Stored, is_for_backup: Bool = false }
