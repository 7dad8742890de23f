import fake_net
import settings
import system { FakeDisk }
import ./address { Address }
import ./answer { Answer }
import ./fake_server {
  Action, Delivery, FakeServers, Point, Servers, choose_pipelining, delivered_to,
}
import ./outcome { Outcome }
import ./spool { Stored }

const text = "Subject: Hello\n\n.\n.A dot doesn't end it.\n"

with fake_net, Servers = FakeServers.new(), Fs, Disk, FileInfo, FileControl = FakeDisk.new()

data DiskFull {}

fn letter_to(to: [Address], message: Str = text) -> Letter {
  io.save("mail", "envelope\n{message}")
  stored = Stored { file: io.open("mail"), envelope_start: 0, start: 9, size: message.size }
  Letter { sender: "shop@home.test", to, stored, destination: :domain("a.test") }
}

fn open_session(letter: Letter, hostname: Hostname = "home.test") -> Session {
  server = Server.routed(settings.parse_peer("127.0.0.1:2525") else panic("that's a peer"))
  Session.open(server, hostname, :if_offered, letter)
}

fn send_with<E>(to: [Address], hand_over: fn([Size]) fails E) -> Outcome {
  send_letter(letter_to(to), hand_over)
}

fn send_letter<E>(letter: Letter, hand_over: fn([Size]) fails E) -> Outcome {
  listener = net.listen("127.0.0.1", 2525)
  tasks.cancel_when(
    () => {
      var session = open_session(letter)
      session.send(letter, hand_over).outcome
    },
    () => fake_server.serve(listener),
  )
}

fn send_to_ann() -> Outcome {
  send_with(["ann@a.test"], _ => {})
}

// A reply as a server writes it, with the code on each line.
fn on_the_wire(code: Str, words: Str) -> Text {
  lines = words.split('\n').list()
  List
    .filled_by(lines.size, index => {
      "{code}{if index == lines.size - 1 { " " } else { "-" }}{lines[index]}"
    })
    .join("\r\n")
}

test "each address gets its own answer" {
  Servers.script("RCPT bo@a.test", :say("450 4.7.0 later"))
  Servers.script("RCPT cy@a.test", :say("550-5.1.1 no\r\n550 5.1.1 such person"))
  outcome = send_with(["bo@a.test", "ann@a.test", "cy@a.test"], taken => {
    expect taken == [1] and delivered_to().is_empty()
  })

  unknown = Answer.no_such_person("550 5.1.1 no 5.1.1 such person")
  expect outcome == :answered([:try_later("450 4.7.0 later"), :accepted, unknown])
  expect Servers.deliveries() == [Delivery { sender: "shop@home.test", to: "ann@a.test", text }]
}

test "a refusal of the sender or the message isn't held against the address" {
  Servers.script(each("MAIL shop@home.test", "DATA", "."), :say("550 no"))
  expect send_to_ann() == :answered([:refused("550 no")])
}

test "greylisting is recognized from MAIL on, and a mailbox's trouble once one has been named" {
  point = each("MAIL shop@home.test", "RCPT ann@a.test", "DATA", ".")
  (reply, is_about_speed) = each(
    ("451 4.7.1 Greylisted", false),
    ("450 Graylisting in action", false),
    ("452 4.2.2 Over quota", point.starts_with("MAIL")),
    ("451 4.7.0 Slow down", true),
  )

  Servers.script(point, :say(reply))
  expect send_to_ann()
    == :answered([if is_about_speed { :try_later(reply) } else { :not_ready(reply) }])
}

test "a server that turns the relay away hasn't refused the message" {
  reply = each("421 busy", "554 go away")
  Servers.script("greeting", :say(reply))
  expect send_to_ann() == :turned_away(reply)
}

test "a connection that's lost before the message is complete can be retried" {
  Servers.script(
    each("MAIL shop@home.test", "RCPT ann@a.test", "DATA"),
    each(Action.drop, Action.slowly(6m)),
  )
  expect send_to_ann() is :answered([:try_later(_)])
}

test "without a clear answer to the whole message, the delivery is unconfirmed" {
  Servers.script(".", each(Action.accept_and_drop, Action.slowly(11m), Action.say("what?")))
  expect send_to_ann() is :answered([:unconfirmed(_)])
}

test "an unusual positive reply to RCPT isn't taken for a refusal" {
  Servers.script("RCPT bo@a.test", :say("299 fine"))
  outcome = send_with(["ann@a.test", "bo@a.test"], taken => { expect taken == [0, 1] })
  expect outcome == :answered([:accepted, :accepted])
}

test "the message isn't completed unless the handover is saved" {
  expect send_with(["ann@a.test"], _ => fail DiskFull {}) fails DiskFull {}
  expect Servers.times_heard(".") == 0
}

test "a server that gives up during the body isn't sent the end of the message" {
  (reply, expected) = each(
    ("451 out of room", Answer.try_later("451 out of room")),
    ("552 too big", Answer.refused("552 too big")),
  )

  Servers.script("body", :say(reply))
  large = letter_to(["ann@a.test"], "{"x".repeat(999)}\n".repeat(1000))
  expect send_letter(large, _ => fail DiskFull {}) == :answered([expected])
  expect Servers.times_heard(".") == 0
}

// The simulated network loses a reply that's followed by a hang-up, so test/hang_up.py tries that.
test "a refusal during the body counts, even if the server then stops reading" {
  (reply, expected) = each(
    ("421 closing", Answer.try_later("421 closing")),
    ("552 too big", Answer.refused("552 too big")),
  )

  Servers.script("body", :say(reply))
  Servers.script("rest of body", :slowly(1h))
  letter = letter_to(["ann@a.test"], "{"x".repeat(999)}\n".repeat(each(1, 100, 1000)))

  // A short message is refused while its handover is being saved.
  expect send_letter(letter, _ => { _ = tasks.sleep(1s) }) == :answered([expected])
}

test "every host name that the config allows can begin a session" {
  hostname = each("a", "a_b.test", "1a.test", "A-b.test", "x".repeat(63), "a.".repeat(100) + "b")
  _listener = net.listen("127.0.0.1", 2525)
  if Hostname.of(hostname) is some(allowed) {
    expect open_session(letter_to(["ann@a.test"]), allowed) succeeds
  }
}

table Oddity   | reply: Str {
  closing      | "421 bye"
  later        | "451 later"
  too_many     | "452 4.5.3 too many"
  full         | "552 full"
  unknown      | "550 5.1.1 unknown"
  bare_code    | "550"
  then_closing | "250 ok\r\n421 bye"
  then_junk    | "250 ok\r\njunk"
  unfinished   | "451-more"
  unusual      | "299 fine"
  junk         | "what?"
}

test "whatever a server says, whoever has the message isn't retried" (
  script: List<(Point, Oddity)>,
) {
  for (point, oddity) in script { Servers.script(point.key, :say(oddity.reply)) }
  listener = net.listen("127.0.0.1", 2525)
  tasks.cancel_when(
    () => {
      (first, second) = (letter_to(["ann@a.test", "bo@a.test"]), letter_to(["cy@a.test"]))
      var session = open_session(first)
      send_and_check(edit session, first)
      if not session.is_reusable { return }

      session.begin(second)
      send_and_check(edit session, second)
      session.quit()
    },
    () => fake_server.serve(listener),
  )
}

fn send_and_check(edit session: Session, letter: Letter) {
  var handed_over = List<Size>()
  outcome = session.send(letter, taken => handed_over.extend(taken)).outcome
  for index, to in letter.to {
    has_it = delivered_to().has(to)

    // Otherwise a kill at that moment would have led to a second copy.
    expect handed_over.has(index) or not has_it

    // The dispatcher can't put somebody back in line, or block them, once they've been handed over.
    if handed_over.has(index) {
      expect outcome is :answered(said) and said[index] is not :not_tried | :no_such_person(_)
    }

    :answered(answers) = outcome else {
      expect not has_it
      continue
    }

    expect answers[index] is :unconfirmed(_) or (answers[index] is :accepted) == has_it
  }
}

// The parts that a permanent refusal is drawn from, each with what NOTES.md says of it.
table Code    | digits: Str | may_block: Bool {
  unavailable | "550"       | true
  not_local   | "551"       | true
  bad_name    | "553"       | true
  failed      | "554"       | true
  needs_tls   | "530"       | false
  no_room     | "552"       | false
}

table StatusCode | prefix: Str | may_block: Bool {
  absent         | ""          | true
  unknown        | "5.1.1 "    | true
  address        | "5.1.0 "    | true
  null_mx        | "5.1.10 "   | true
  temporary      | "4.1.1 "    | true
  no_answer      | "5.4.1 "    | true
  policy         | "5.7.1 "    | false
}

type Listed =
  | sender
  | helo
  | spf
  | relay
  | relaying
  | spam
  | rbl
  | blocked
  | blacklisted
  | full
  | quota

type Word = plain | listed(Listed) | capitals(Listed) | with_prefix(Listed) | with_suffix(Listed)

fn Word.text(self) -> Text {
  match self {
    :plain => "unknown"
    :listed(word) => word.name
    :capitals(word) => word.name.upper_ascii()
    :with_prefix(word) => "Un{word.name}"
    :with_suffix(word) => "{word.name}s"
  }
}

table Separator | text: Str {
  space         | " "
  bracket       | " <"
  at            | "@"
  hyphen        | "-"
  underscore    | "_"
  digit         | "1"
  new_line      | "\n"
}

// How many lines come before the words. After 40, they're past what the SMTP client keeps.
table Preamble | lines: Size {
  brief        | 0
  long         | 10
  too_long     | 40
}

type Wording = List<(Word, Separator)> where it.size <= 4

test "a refusal blocks the address unless its codes or its words blame something else" (
  code: Code,
  wording: Wording,
) {
  (status, preamble) = (each(StatusCode.all), each(Preamble.all))
  words = wording.map(((word, separator)) => word.text() + separator.text).join("")
  refusal = "{status.prefix}{"{"x".repeat(70)}\n".repeat(preamble.lines)}{words}"
  Servers.script("RCPT ann@a.test", :say(on_the_wire(code.digits, refusal)))
  outcome = send_to_ann()

  has_listed_word = wording.any(((word, _)) => word is :listed(_) | :capitals(_))
  is_spared_by_wording = status is not :unknown and (has_listed_word or preamble is :too_long)
  if code.may_block and status.may_block and not is_spared_by_wording {
    expect outcome is :answered([:no_such_person(_)])
  } else {
    expect outcome is :answered([:refused(_)])
  }
}

// What a server may say to one address, apart from "too many".
table RcptReply | reply: Str {
  yes           | "250 ok"
  unusual_yes   | "299 fine"
  later         | "450 4.7.0 later"
  no_storage    | "452 insufficient storage"
  full_today    | "452 4.2.2 Mailbox full"
  full          | "552 5.2.2 Mailbox full"
  plainly       | "552 Mailbox full"
  too_big       | "552 5.3.4 Message too big"
  no_sender     | "550 Sender verify failed"
  unknown       | "550 5.1.1 unknown"
}

type Sayings = List<RcptReply> where 1 <= it.size <= 6

test "each address is answered by its own reply as it was sent, wherever it stands" (
  sayings: Sayings,
  has_pipelining: Bool,
) {
  choose_pipelining(has_pipelining)
  to = List.filled_by(sayings.size, index => Address("user{index}@a.test"))
  for index, said in sayings { Servers.script("RCPT {to[index]}", :say(said.reply)) }

  expect send_with(to, _ => {}) == :answered(sayings.map(said => match said {
    :yes => Answer.accepted
    // The SMTP client only goes on to the message after a usual yes.
    :unusual_yes => if sayings.has(:yes) { Answer.accepted } else { Answer.try_later(said.reply) }
    :later | :no_storage => Answer.try_later(said.reply)
    :full_today => Answer.not_ready(said.reply)
    :full | :plainly | :too_big | :no_sender => Answer.refused(said.reply)
    :unknown => Answer.no_such_person(said.reply)
  }))
}

test "a late too many splits the batch if two were accepted, and other refusals stand" (
  sayings: Sayings,
  has_pipelining: Bool,
) {
  reply = each("421 4.5.3 Bye", "451 4.5.3 Greylisted", "530 Too many recipients", "552 5.5.3 No")
  Servers.script(each("DATA", "."), :say(reply))
  choose_pipelining(has_pipelining)
  others = List.filled_by(sayings.size, index => Address("user{index}@a.test"))
  for index, said in sayings { Servers.script("RCPT {others[index]}", :say(said.reply)) }
  Servers.script("RCPT last@a.test", :say("452 4.5.3 enough"))

  is_split = sayings.any(said => said is :yes | :unusual_yes)
  taken = if is_split { Answer.split(reply) } else { Answer.try_later(reply) }
  put_off = if is_split { Answer.not_tried } else { Answer.try_later("452 4.5.3 enough") }
  answers = sayings.map(said => match said {
    :yes | :unusual_yes => taken
    :later | :no_storage => Answer.try_later(said.reply)
    :full_today => Answer.not_ready(said.reply)
    :full | :plainly | :too_big | :no_sender => Answer.refused(said.reply)
    :unknown => Answer.no_such_person(said.reply)
  })

  to = [Address("first@a.test")] + others + [Address("last@a.test")]
  expect send_with(to, _ => {}) == :answered([taken] + answers + [put_off])
}

test "too many during the body splits the batch too" {
  reply = "550 5.5.3 Too many recipients"
  Servers.script("body", :say(reply))
  if each(false, true) { Servers.script("rest of body", :slowly(1h)) }
  large = letter_to(["ann@a.test", "bo@a.test"], "{"x".repeat(999)}\n".repeat(1000))
  expect send_letter(large, _ => fail DiskFull {}) == :answered([:split(reply), :split(reply)])
}

test "too many doesn't split a batch that it ends before DATA" {
  (point, reply, expected) = each(
    ("MAIL shop@home.test", "550 5.5.3 No", Answer.refused("550 5.5.3 No")),
    ("RCPT cy@a.test", "421 4.5.3 Bye", Answer.try_later("421 4.5.3 Bye")),
  )

  choose_pipelining(each(true, false))
  Servers.script(point, :say(reply))
  expect send_with(["ann@a.test", "bo@a.test", "cy@a.test"], _ => {})
    == :answered(List.filled(3, expected))
}

// The parts that a temporary refusal is drawn from, each with what NOTES.md says of it.
table LaterCode | digits: Str | may_greylist: Bool {
  busy          | "450"       | true
  aborted       | "451"       | true
  no_storage    | "452"       | false
  closing       | "421"       | false
}

table LaterStatus | prefix: Str  | may_greylist: Bool {
  absent          | ""           | false
  policy          | "4.7.1 "     | true
  other           | "4.7.0 "     | false
  longer          | "4.7.10 "    | false
  permanent       | "5.7.1 "     | false
  not_first       | "See 4.7.1 " | false
}

type Hint = named | try_again_later | neither

table LaterWords | text: Str                       | hint: Hint {
  plain          | "Try again later"               | :try_again_later
  capitals       | "Busy, please TRY AGAIN LATER." | :try_again_later
  two_lines      | "Please try\nagain later"       | :try_again_later
  shorter        | "Try later"                     | :neither
  grey           | "Greylisted"                    | :named
  gray           | "GRAYLISTING in action"         | :named
}

type MailPoint = Point where it.is_for_ann() and not it.is_before_mail

test "a temporary refusal is greylisting if it says so, or is a 450 or 451 4.7.1 try again later" (
  point: MailPoint,
  words: LaterWords,
) {
  (code, status) = (each(LaterCode.all), each(LaterStatus.all))
  refusal = status.prefix + words.text
  Servers.script(point.key, :say(on_the_wire(code.digits, refusal)))

  quoted = "{code.digits} {refusal.replace("\n", " ")}"
  is_greylisting = words.hint is :named
    or (words.hint is :try_again_later and code.may_greylist and status.may_greylist)
  expect send_to_ann()
    == :answered([if is_greylisting { :not_ready(quoted) } else { :try_later(quoted) }])
}
