const id = "01a40051-6a99-7ea5-b1de-599a83c39bc3"

fn settled_mail() -> Mail {
  recipients: List<address.Address> = ["ann@a.test", "bo@a.test", "cy@b.test", "di@b.test"]
  var message =
    Mail.new(Envelope { sender: "shop@home.test", kind: :receipt, recipients }, Moment.epoch())
  expect message.set_status(0, :failed(:expired, "451 later"))
  expect message.set_status(1, :accepted)
  expect message.set_status(2, :failed(:no_such_person, "550 who?"))
  expect message.set_status(3, :failed(:expired, "its turn never came"))
  message
}

test "the failures are grouped by cause" {
  expect text(id, settled_mail(), "From: shop@home.test\r\nSubject: Paid\r\n") == """
    Your message reached 1 of its 4 recipients.

    Subject: Paid
    Queued: 1970-01-01T00:00:00.000Z
    Id: {id}

    There is no such person. These addresses are now blocked:
      cy@b.test: 550 who?

    The relay ran out of time for these addresses:
      ann@a.test: 451 later
      di@b.test: its turn never came

    """
}

test "the unsubscribed are named last, each with the reason" {
  recipients = Failure.all.map(failure => address.Address("{failure.name}@a.test")).reversed()
  var message =
    Mail.new(Envelope { sender: "shop@home.test", kind: :newsletter, recipients }, Moment.epoch())
  for position, failure in Failure.all.reversed() {
    expect message.set_status(position, :failed(failure, "clicked the link"))
  }

  expect text(id, message, "").lines().last_items(2) == [
    "These addresses have unsubscribed, so they weren't tried:",
    "  unsubscribed@a.test: clicked the link",
  ]
}

test "a report can be written whatever the message's headers hold" (rest: List<u8>) {
  written = write(id, settled_mail(), concat(["Subject:", rest]), "relay.test", Moment.epoch())
  expect written.is_ascii() and written.contains("To: shop@home.test\r\n")
}

table Header   | first_line: Str           | is_subject: Bool {
  subject      | "Subject: Your  receipt " | true
  bare_subject | "SUBJECT:"                | true
  other        | "X-Other: no"             | false
  similar      | "Subject-Id: 7"           | false
}

table Fold      | line: Str {
  space         | " order 1234"
  tab           | "\tcafé "
  blank         | "  "
  like_a_header | " Subject: more"
}

test "the subject is quoted whole and unchanged, however it and the other headers are folded" (
  headers: List<(Header, List<Fold>)>,
) {
  line_break = each("\n", "\r\n")
  var written = "", quoted = ""
  for (header, folds) in headers {
    lines = [header.first_line] + folds.map(fold => fold.line)
    written.add(lines.join(line_break) + line_break)
    if header.is_subject { quoted.add(lines.join("") + "\n") }
  }

  expect text(id, settled_mail(), written).contains("recipients.\n\n{quoted}Queued: ")
}

test "a subject that unfolds to a long line still makes a valid mail" {
  headers = "Subject: Orders\r\n" + " 1234567890\r\n".repeat(4000)
  written = write(id, settled_mail(), headers, "relay.test", Moment.epoch())
  expect written.lines().all(line => line.size <= 998)
}
