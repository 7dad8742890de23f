// Follows a connection's refusals, from the same bytes as the SMTP client reads. The client loses a
// refusal that it hasn't acted on when the connection ends or the replies stop making sense.
import ./answer { Reply }

pub type LastWords {
  ended: List<Reply> = [],  // the refusals in the lines that have ended, since the latest yes
  line: List<u8> = [],      // one that hasn't ended
}

pub fn LastWords.new() -> LastWords { LastWords {} }

pub fn LastWords.add(edit self, bytes: [u8]) {
  var rest = bytes
  while rest.cut('\n') is (end, some(after)) {
    @line.extend(end)
    note_line(edit @ended, @line, has_ended: true)
    @line.clear()
    rest = after
  }

  @line.extend(rest)
}

// Those since the server last said yes to something. Only the last may be cut off.
fn LastWords.refusals(self) -> List<Reply> {
  var refusals = copy @ended
  note_line(edit refusals, @line, has_ended: false)
  refusals
}

pub fn LastWords.first_code(self) -> Int? { @refusals().first()?.code }

pub fn LastWords.unfinished(self) -> Reply? { @refusals().first_where(reply => reply.is_cut_off) }

// There may be two worth quoting, since the client answers a refusal of EHLO with HELO.
pub fn LastWords.quote(self) -> Text? {
  refusals = @refusals()
  (first, last) = ((try refusals.first()).line(), (try refusals.last()).line())
  if first == last { first } else { "{first}, and then {last}" }
}

// A refusal that was too long to read, or came out of turn, is still quoted.
pub fn LastWords.add_latest_to(self, why: Str) -> Text {
  if @refusals().last() is some(reply) { "{why}, at or after {reply.line()}" } else { why }
}

// Whether the line that these bytes begin or go on with belongs to a refusal.
pub fn LastWords.is_refusal_next(self, bytes: [u8] = []) -> Bool {
  (@line.first() else bytes.first()) is some('4' | '5')
}

// A line that has no code changes nothing.
fn note_line(edit refusals: List<Reply>, line: [u8], has_ended: Bool) {
  code = line.slice(0, 3)?.parse_digits(10) else return
  if 200 <= code <= 399 { refusals.clear() }
  if not (400 <= code <= 599) { return }

  text = (line.slice(4, line.size) else []).trim_chars("\r").utf8_lossy()
  is_cut_off = not has_ended or line.get(3) is some('-')
  if edit refusals.last() is some(begun) and begun.is_cut_off {
    if begun.text.size < answer.max_read_bytes { begun.text.add("\n{text}") }
    begun.is_cut_off = is_cut_off
  } else {
    refusals.push(Reply { code, text, is_cut_off })
  }
}

test "the refusals since the latest yes are kept, however the bytes arrive" {
  wire = "451 old\r\n250 ok\r\n550-one\r\n550 two\r\nwhat?\r\n554\n421-by"
  at = each(0..=wire.size)
  var words = LastWords.new()
  for piece in [wire[..at], wire[at..]] { words.add(piece) }
  expect words.refusals() == [
    Reply { code: 550, text: "one\ntwo" },
    Reply { code: 554, text: "" },
    Reply { code: 421, text: "by", is_cut_off: true },
  ]
}
