// Who a message is from and to, apart from whatever its own headers say.
import json { Json }
import ./address { Address }

pub type Kind = receipt | newsletter

pub data Envelope {
  sender: Address?,  // A report has none, so that it can't cause another report.
  kind: Kind,
  recipients: List<Address>,
}

pub Envelope is Json { is_saved = true }
