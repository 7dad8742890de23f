// Reads a reply as it's written on the wire.
fn reply(line: Str) -> Reply {
  Reply { code: line[..3].to_int() else panic("no code"), text: line[4..] }
}

test "an unknown address is no such person, however the others fare" {
  line = each("550 5.1.1 unknown", "550 no such user", "553 5.1.3 bad", "550 5.2.1 disabled")
  ending = each(Ending.delivered, Ending.broken("lost"), Ending.interrupted)
  expect decide(:refused(reply(line)), ending) == :no_such_person(line)
}

test "a refusal for policy, room or the sender doesn't blame the address" {
  line = each("554 5.7.1 listed", "550 5.1.8 sender", "552 full", "550 5.2.2 full", "530 use TLS")
  expect decide(:refused(reply(line)), :delivered) == :refused(line)
}

test "a refusal of the sender or the message doesn't blame the address" {
  own = each(OwnReply.accepted, OwnReply.missing)
  expect decide(own, :refused(reply("550 5.1.1 what"))) == :refused("550 5.1.1 what")
  expect decide(own, :refused(reply("451 later"))) == :try_later("451 later")
}

test "temporary refusals are told apart" {
  expect decide(:refused(reply("450 4.7.0 slow")), :delivered) == :try_later("450 4.7.0 slow")
  expect decide(:refused(reply("452 4.2.2 full")), :delivered) == :not_ready("452 4.2.2 full")
  expect decide(:refused(reply("451 Greylisted")), :delivered) == :not_ready("451 Greylisted")

  too_many = reply("452 4.5.3 too many")
  expect decide(:refused(too_many), :delivered) == :not_tried
  expect decide(:refused(too_many), :refused(too_many)) == :try_later("452 4.5.3 too many")
}

test "a lost connection is only retried if the server can't have the message" {
  expect decide(:accepted, :broken("lost")) == :try_later("lost")
  expect decide(:accepted, :unanswered("lost")) == :unconfirmed("lost")
}

test "a server's text becomes one short, printable line" (text: Text) {
  line = Reply { code: 550, text: text.repeat(100) }.line()
  expect line.size <= 404 and line.bytes.all(byte => byte is ' '..='~')
}

type RefusalCode = Int where 400 <= it <= 599

test "too many recipients comes before all that the code or the other words would mean" (
  code: RefusalCode,
  ending: Ending,
) {
  text = each(
    each("4.5.3", "5.5.3") + each("", " No such user", " Greylisted", " Over quota"),
    each("", "5.1.1 ", "4.2.2 ", "5.7.1 Sender has\n")
      + each("Too many recipients", "TOO MANY\nRECIPIENTS."),
  )

  refusal = Reply { code, text }
  expect decide(:refused(refusal), ending)
    == if ending is :delivered { :not_tried } else { :try_later(refusal.line()) }
}

test "a refusal that only looks like too many recipients isn't one" {
  line = each("550 5.5.30 no", "550 5.1.1 see 5.5.3", "550 too many unknown recipients")
  expect decide(:refused(reply(line)), :delivered) == :no_such_person(line)
}

test "after failed TLS, a 530 is retried only by those whom it was said to" {
  in_the_clear = Speaker { is_backup: false, has_given_up_tls: true }
  (demand, other) = (reply("530 5.7.0 use TLS"), reply("554 5.7.1 no"))
  expect in_the_clear.decide(:refused(demand), :refused(other)) == :try_later(demand.line())
  expect in_the_clear.decide(:accepted, :refused(demand)) == :try_later(demand.line())
  expect in_the_clear.decide(:refused(other), :refused(demand)) == :refused(other.line())

  as_usual = Speaker { is_backup: false, has_given_up_tls: false }
  expect as_usual.decide(:accepted, :refused(demand)) == :refused(demand.line())
}
