// The folder that holds the mail.
//
//   inbox/        messages that have been submitted, and that the worker hasn't seen yet
//   queue/        messages that are in the ledger, or are about to be
//   undelivered/  files that the worker gave up on, and could tell nobody about
//   changes/      changes to the lists that the journal doesn't have yet
//   journal/      the ledger
//
// A message's file is named for its id. It has a line with the size of its envelope, the envelope
// as JSON, and then the message as it was submitted.
import file_changes
import io
import json
import uuid
import ./changes { Changes }
import ./envelope { Envelope }

const max_quoted_bytes = 65_536

pub type Spool { top: Path }

// A message's text is the `size` bytes of its file from `start` on.
pub data Stored { file: io.File, envelope_start: Size, start: Size, size: Size }

pub data Damaged {}

pub fn Spool.create(top: Path) -> Spool {
  spool = Spool { top }
  io.make_folders(spool.inbox())
  io.make_folders(spool.queue())
  spool
}

// For looking at a spool. It fails if there's none, so that a wrong path doesn't look like an empty
// one.
pub fn Spool.at(top: Path) -> Spool {
  spool = Spool { top }
  if not io.exists(spool.inbox()) { fail io.error(spool.inbox(), :missing) }
  spool
}

fn Spool.inbox(self) -> Path { "{@top}/inbox" }
fn Spool.queue(self) -> Path { "{@top}/queue" }
fn Spool.undelivered(self) -> Path { "{@top}/undelivered" }
pub fn Spool.journal(self) -> Path { "{@top}/journal" }
pub fn Spool.changes(self) -> Changes { Changes.at("{@top}/changes") }

fn new_id() -> Text { "{uuid.v7(Clock.now(), Random.bytes(16))}" }

// Leaves out the temporary files of saves that haven't finished.
fn list_ids(folder: Path) -> List<Text> {
  io.list_names(folder).filter(name => uuid.parse(name) is not none)
}

fn file_head(envelope: Envelope) -> Text {
  encoded = "{json.encode(envelope)}\n"
  "{encoded.size}\n{encoded}"
}

// Returns the message's id, once the message would survive a power failure.
pub fn Spool.submit(self, envelope: Envelope, take message: io.Reader) -> Text {
  id = new_id()
  io.save_with("{@inbox()}/{id}", add => {
    add(file_head(envelope))
    while message.next() is some(chunk) { add(chunk) }
  })

  id
}

// Saves a message of the worker's own straight into the queue, and returns its id.
pub fn Spool.enqueue(self, envelope: Envelope, message: Str) -> Text {
  id = new_id()
  io.save("{@queue()}/{id}", file_head(envelope) + message)
  id
}

// Moves new messages to the queue, and returns their ids.
pub fn Spool.take_in(self) -> List<Text> {
  ids = list_ids(@inbox())
  for id in ids {
    io.rename("{@inbox()}/{id}", "{@queue()}/{id}", durable: false)
  }

  if not ids.is_empty() { @sync() }
  ids
}

// Removes what was left by saves that were killed halfway.
pub fn Spool.remove_unfinished(self) {
  _ = file_changes.remove_temps(@inbox())
  _ = file_changes.remove_temps(@queue())
  @changes().remove_unfinished()
}

// Makes every move and removal so far durable, even one by a run that was killed.
pub fn Spool.sync(self) {
  io.sync(@queue())
  io.sync(@inbox())
}

pub fn Spool.inbox_size(self) -> Size { list_ids(@inbox()).size }

pub fn Spool.queued_ids(self) -> List<Text> { list_ids(@queue()) }

pub fn Spool.open(self, id: Str) -> Stored {
  file = io.open("{@queue()}/{id}") catch io.Error { reason: :missing, .. } { fail Damaged {} }
  file_size = file.size()
  head = file.read_exact(0, min(file_size, 20)) else fail Damaged {}
  (digits, some(_)) = head.cut('\n') else fail Damaged {}
  envelope_size = digits.parse_digits(10) else fail Damaged {}
  envelope_start = digits.size + 1
  if envelope_size > file_size - envelope_start { fail Damaged {} }

  start = envelope_start + envelope_size
  Stored { file, envelope_start, start, size: file_size - start }
}

pub fn Stored.envelope(self) -> Envelope {
  encoded = @file.read_exact(@envelope_start, @start - @envelope_start) else fail Damaged {}
  json.decode_saved<Envelope>(encoded) catch _ { fail Damaged {} }
}

// The message up to its first empty line, or as much of that as is worth quoting.
pub fn Stored.headers(self) -> List<u8> {
  head = @file.read_exact(@start, min(@size, max_quoted_bytes)) else fail Damaged {}
  var headers = List<u8>()
  for line in head.split('\n') {
    if line.is_empty() or line == "\r" { break }
    headers.extend(line)
    headers.push('\n')
  }

  headers
}

// The removal isn't durable until `sync`.
pub fn Spool.remove(self, id: Str) { io.remove("{@queue()}/{id}", durable: false) }

// Keeps a queued file for a person to look at. It does nothing if the file is already gone.
pub fn Spool.set_aside(self, id: Str) {
  io.make_folders(@undelivered())
  io.rename("{@queue()}/{id}", "{@undelivered()}/{id}") catch io.Error { reason: :missing, .. } {}
}
