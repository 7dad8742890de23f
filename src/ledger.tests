import ./address
import ./envelope { Envelope }

const start = Moment.epoch()

fn ledger_with_one_message() -> Ledger {
  recipients: List<address.Address> = ["ann@a.test", "bo@a.test", "ANN@a.test"]
  envelope = Envelope { sender: "shop@home.test", kind: :receipt, recipients }
  var ledger = Ledger {}
  expect ledger.apply(:queued("m", Mail.new(envelope, start)))
  ledger
}

test "each recipient is tracked once, and an acceptance is final" {
  var ledger = ledger_with_one_message()
  expect ledger.apply(:updated("m", 0, :accepted))
  expect not ledger.apply(:updated("m", 0, :waiting(start, "")))
  expect not ledger.apply(:updated("m", 2, :accepted))
  expect ledger.mails["m"].recipients.map(each => each.status) == [:accepted, :waiting(start, "")]
}

test "a message stays until everyone is settled and its failures are reported, once" {
  var ledger = ledger_with_one_message()
  expect ledger.apply(:updated("m", 0, :failed(:refused, "554 no")))
  expect not ledger.apply(each(Entry.reported("m"), Entry.removed("m")))

  expect ledger.apply(:updated("m", 1, :accepted))
  expect not ledger.apply(:removed("m"))
  expect ledger.apply(:reported("m"))
  expect not ledger.apply(:reported("m"))
  expect ledger.apply(:removed("m")) and ledger.mails.is_empty()
}

test "a block covers every spelling of the address" {
  var ledger = Ledger {}
  expect ledger.apply(:blocked("ann@a.test", "550 unknown"))
  expect ledger.lists.failure(:receipt, "Ann@A.test") == :failed(:blocked, "550 unknown")
  expect ledger.lists.failure(:receipt, "bo@a.test") is none
}

// Applies the next change.
fn Ledger.change(edit self, list: lists.ListName, action: lists.Action, mailboxes: List<Text>) {
  expect @apply(:changed(Change { number: @last_change + 1, list, action, mailboxes }))
}

test "an address keeps its reason until it leaves that list, and the other list is left alone" {
  var ledger = Ledger {}
  ledger.change(:unsubscribed, :add("link"), ["ann@a.test"])
  ledger.change(:blocked, :add("first"), ["ann@a.test", "bo@a.test"])
  ledger.change(:blocked, :remove, ["ann@a.test", "cy@a.test"])
  ledger.change(:blocked, :add("second"), ["ann@a.test", "bo@a.test"])
  expect ledger.apply(:blocked("bo@a.test", "550 unknown"))

  expect ledger.lists.blocked == Map.of_pairs([("ann@a.test", "second"), ("bo@a.test", "first")])
  expect ledger.lists.unsubscribed == Map.of_pairs([("ann@a.test", "link")])
}

test "an old change isn't applied again" {
  var ledger = Ledger {}
  unblock = Change { number: 1, list: :blocked, action: :remove, mailboxes: ["ann@a.test"] }
  expect ledger.apply(:changed(unblock)) and ledger.apply(:blocked("ann@a.test", "550 unknown"))
  expect not ledger.apply(:changed(unblock)) and ledger.lists.blocked.has("ann@a.test")
}

test "a ledger can be rebuilt from its saved entries" {
  var ledger = ledger_with_one_message(), rebuilt = Ledger {}
  expect ledger.apply(:updated("m", 1, :failed(:no_such_person, "550 unknown")))
  expect ledger.apply(:blocked("bo@a.test", "550 unknown"))
  expect ledger.apply(:paced("a.test", 80))
  ledger.change(each(lists.ListName.all), :add("by hand"), ["cy@a.test"])
  ledger.each_entry(entry => {
    expect bytes.try_decode<Entry>(bytes.encode(entry)) is some(saved) and rebuilt.apply(saved)
  })

  expect rebuilt == ledger
}
