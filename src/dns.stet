// The DNS question "which servers take this domain's mail?", and its answer (RFC 1035).
import cursor
import tls

const mx_type: u16 = 15
const internet_class: u16 = 1
const max_name_bytes = 255

// The flags in a message's header.
const is_response: u16 = 0x8000
const is_authoritative: u16 = 0x0400
const is_truncated: u16 = 0x0200
const wants_recursion: u16 = 0x0100
const offers_recursion: u16 = 0x0080
const no_such_name: u16 = 3  // one of the codes in the lowest four bits

pub data Exchanger { preference: u16, host: Text }

pub type MxAnswer =
  | exchangers(List<Exchanger>)  // This is empty if the domain has no MX record.
  | no_such_domain
  | takes_no_mail  // RFC 7505

// The resolver couldn't answer, or its answer can't be read.
pub data NoAnswer {}

pub fn mx_query(id: u16, domain: Str) -> List<u8> {
  var query = List<u8>()
  for field in [id, wants_recursion, 1, 0, 0, 0] { query.put_be16(field) }
  for label in domain.split('.') {
    query.push(u8(label.size))
    query.extend(label)
  }

  query.push(0)
  for field in [mx_type, internet_class] { query.put_be16(field) }
  query
}

pub fn read_mx_answer(id: u16, message: [u8]) -> MxAnswer {
  read_message(id, message) catch cursor.Error(_) { fail NoAnswer {} }
}

fn read_message(id: u16, message: [u8]) -> MxAnswer {
  var input = cursor.new(message)
  (answered_id, flags) = (input.be16(), input.be16())
  if answered_id != id or (flags & (is_response | is_truncated)) != is_response { fail NoAnswer {} }

  // A server that only refers us elsewhere hasn't said that there are no records.
  if (flags & (offers_recursion | is_authoritative)) == 0 { fail NoAnswer {} }
  if (flags & 15) == no_such_name { return :no_such_domain }
  if (flags & 15) != 0 { fail NoAnswer {} }

  (questions, answers) = (input.be16(), input.be16())
  _ = input.bytes(4)
  for _ in 0..questions {
    skip_name(edit input)
    _ = input.bytes(4)
  }

  var records = List<Exchanger>()
  for _ in 0..answers {
    skip_name(edit input)
    record_type = input.be16()
    _ = input.bytes(6)  // the class and the time to live
    size = input.be16()
    start = input.position()
    var contents = cursor.new(input.bytes(size))
    if record_type == mx_type {
      records.push(Exchanger { preference: contents.be16(), host: read_name(message, start + 2) })
    }
  }

  if records is [only] and only.host.is_empty() { return :takes_no_mail }
  usable = records.filter(record => tls.is_valid_host_name(record.host))
  if usable.is_empty() and not records.is_empty() { fail NoAnswer {} }
  :exchangers(usable)
}

fn is_pointer(size: u8) -> Bool { size >= 0xc0 }

fn skip_name(edit input: cursor.Cursor) {
  loop {
    size = input.u8()
    if size == 0 { return }
    _ = input.bytes(if is_pointer(size) { 1 } else { size })
    if is_pointer(size) { return }
  }
}

// A name may end with a pointer to an earlier one. Each has to lead further back, or it could loop.
fn read_name(message: [u8], start: Int) -> Text {
  var name = "", at = start, earliest = start
  loop {
    size = message.get(at) else fail NoAnswer {}
    if size == 0 { return name }
    if is_pointer(size) {
      at = Int((message.be16(at) else fail NoAnswer {}) & 0x3fff)
      if at >= earliest { fail NoAnswer {} }
      earliest = at
      continue
    }

    label = message.slice(at + 1, at + 1 + size) else fail NoAnswer {}
    if not name.is_empty() { name.add(".") }
    name.add(label.utf8_lossy())
    if name.size > max_name_bytes { fail NoAnswer {} }
    at += 1 + Int(size)
  }
}
