import codec

fn hex(digits: Str) -> List<u8> {
  codec.from_hex(digits.replace(" ", "")) else panic("bad hex")
}

const question = "0161 0474657374 00 000f 0001"  // a.test, MX

// An answer to query 7, with these flags and records.
fn response(flags: Str, records: [Str]) -> List<u8> {
  hex("0007 {flags} 0001 {records.size.zero_pad(4)} 0000 0000 {question} {records.join("")}")
}

const alias = "c00c 0005 0001 00000e10 0002 c00e"
const backup = "c00c 000f 0001 00000e10 0009 0014 026d78 0162 c00e"  // 20 mx.b.test
const primary = "c00c 000f 0001 00000e10 0007 000a 026d78 c00c"      // 10 mx.a.test

expect mx_query(7, "a.test") == hex("0007 0100 0001 0000 0000 0000 {question}")

test "MX records are read, with their compressed names" {
  expect read_mx_answer(7, response("8180", [alias, backup, primary])) == :exchangers([
    Exchanger { preference: 20, host: "mx.b.test" },
    Exchanger { preference: 10, host: "mx.a.test" },
  ])
}

test "a domain may have no MX record, not exist, or say that it takes no mail" {
  expect read_mx_answer(7, response("8180", [])) == :exchangers([])
  expect read_mx_answer(7, response("8183", [])) == :no_such_domain
  expect read_mx_answer(7, response("8180", ["c00c 000f 0001 00000e10 0003 0000 00"]))
    == :takes_no_mail
}

test "a resolver's trouble isn't taken for an answer" {
  // These are a failure, a refusal, a truncated answer, a referral and a query.
  expect read_mx_answer(
    7,
    response(each("8182", "8185", "8380", "8100", "0180"), []),
  ) fails NoAnswer {}
  expect read_mx_answer(8, response("8183", [])) fails NoAnswer {}
}

test "a name that points to itself is refused" {
  looping = "c00c 000f 0001 00000e10 0007 000a 026d78 c026"
  expect read_mx_answer(7, response("8180", [looping])) fails NoAnswer {}
}

test "a damaged answer gives valid hosts or none" (position: u8, byte: u8?) {
  var message = response("8180", [alias, backup, primary])
  at = Int(position) % message.size
  if byte is some(other) { message[at] = other } else { message.truncate(at) }
  found = read_mx_answer(7, message) catch _ { return }
  if found is :exchangers(all) { expect all.all(each => tls.is_valid_host_name(each.host)) }
}
