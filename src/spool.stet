// The folder that holds the mail. Each message is one file, which has its envelope as a line of
// JSON, and then the message as it was submitted. New files wait in inbox/.
import io
import json
import uuid
import ./envelope { Envelope }

pub type Spool { top: Path }

pub fn Spool.create(top: Path) -> Spool {
  spool = Spool { top }
  io.make_folders(spool.inbox())
  spool
}

fn Spool.inbox(self) -> Path { "{@top}/inbox" }

// Returns the message's id, once the message would survive a power failure.
pub fn Spool.submit(self, envelope: Envelope, take message: io.Reader) -> Text {
  id = "{uuid.v7(Clock.now(), Random.bytes(16))}"
  io.save_with("{@inbox()}/{id}", add => {
    add("{json.encode(envelope)}\n")
    while message.next() is some(chunk) { add(chunk) }
  })

  id
}
