const id = "01a40051-6a99-7ea5-b1de-599a83c39bc3"

fn settled_mail() -> Mail {
  recipients: List<address.Address> = ["ann@a.test", "bo@a.test", "cy@b.test", "di@b.test"]
  var message =
    Mail.new(Envelope { sender: "shop@home.test", kind: :receipt, recipients }, Moment.epoch())
  expect message.set_status(0, :failed(:expired, "451 later"))
  expect message.set_status(1, :accepted)
  expect message.set_status(2, :failed(:no_such_person, "550 who?"))
  expect message.set_status(3, :failed(:expired, "its turn never came"))
  message
}

test "the failures are grouped by cause" {
  expect text(id, settled_mail(), "From: shop@home.test\r\nSubject: Paid\r\n") == """
    Your message reached 1 of its 4 recipients.

    Subject: Paid
    Queued: 1970-01-01T00:00:00.000Z
    Id: {id}

    There is no such person. These addresses are now blocked:
      cy@b.test: 550 who?

    The relay ran out of time for these addresses:
      ann@a.test: 451 later
      di@b.test: its turn never came

    """
}

test "a report can be written whatever the message's headers hold" (rest: List<u8>) {
  written = write(id, settled_mail(), concat(["Subject:", rest]), "relay.test", Moment.epoch())
  expect written.is_ascii() and written.contains("To: shop@home.test\r\n")
}
