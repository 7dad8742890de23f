import ./envelope { Kind }

const start = Moment.epoch()

fn Dispatcher.submit(edit self, id: Str, kind: Kind, recipients: [Address], now: Moment = start) {
  @admit(id, Envelope { sender: "shop@home.test", kind, recipients }, now)
}

// Takes the next batch, which has to be for these recipients.
fn Dispatcher.expect_batch(edit self, recipients: [Address], now: Moment = start) -> Batch {
  batch = @next_batch(now) else panic("no batch is due")
  expect batch.picks.map(pick => pick.address) == recipients
  batch
}

fn Dispatcher.statuses(self, id: Str) -> List<Status> {
  @ledger.mails[id].recipients.map(each => each.status)
}

test "recipients are grouped by domain, and only the one who was deferred is retried" {
  var relay = Dispatcher.resume(Ledger.new(), start)
  relay.submit("m", :receipt, ["ann@a.test", "di@b.test", "bo@A.test", "cy@a.test"])
  batch = relay.expect_batch(["ann@a.test", "bo@A.test", "cy@a.test"])
  _ = relay.expect_batch(["di@b.test"])

  relay.settle(batch, :answered([:accepted, :try_later("450"), :no_such_person("550")]), start)
  expect relay.next_batch(start + 59s) is none and relay.next_time() == start + 1m
  _ = relay.expect_batch(["bo@A.test"], start + 1m)
}

test "a refusal blocks the address for mail that's already queued, and for later mail" {
  var relay = Dispatcher.resume(Ledger.new(), start)
  relay.submit("first", :receipt, ["ann@a.test"])
  relay.submit("queued", :newsletter, ["ANN@a.test", "bo@a.test"])
  batch = relay.expect_batch(["ann@a.test"])
  relay.settle(batch, :answered([:no_such_person("550")]), start)
  relay.submit("later", :receipt, ["Ann@a.test"])

  _ = relay.expect_batch(["bo@a.test"])
  expect relay.next_batch(start + 1h) is none
  expect relay.statuses(each("queued", "later"))[0] == :failed(:blocked, "550")
}

test "a refusal slows its own domain and no other, even for mail that comes later" {
  var relay = Dispatcher.resume(Ledger.new(), start)
  relay.submit("first", :receipt, ["ann@a.test"])
  batch = relay.expect_batch(["ann@a.test"])
  relay.settle(batch, :answered([:try_later("450")]), start)
  relay.submit("second", :receipt, ["bo@a.test", "di@b.test"])

  _ = relay.expect_batch(["di@b.test"])
  expect relay.next_batch(start) is none
  _ = relay.expect_batch(["bo@a.test"], start + 5s)
}

test "a receipt stays in front while its domain can't be reached" {
  var relay = Dispatcher.resume(Ledger.new(), start)
  relay.submit("news", :newsletter, ["bo@a.test"])
  relay.submit("paid", :receipt, ["ann@a.test"])
  batch = relay.expect_batch(["ann@a.test"])
  relay.settle(batch, each(Outcome.unreachable("down"), Outcome.turned_away("421")), start)
  expect relay.next_batch(start + 1s) is none
  _ = relay.expect_batch(["ann@a.test"], start + 5s)
}

test "an outage's pause starts at 2 s and doubles with each try, however many batches were out" {
  names: List<Str> = ["ann", "bo", "cy"]
  to = names.first_items(each(1..=3))
  (outcome, rest) = each((Outcome.unreachable("down"), 0s), (Outcome.turned_away("421"), 5s))
  var relay = Dispatcher.resume(Ledger.new(), start), now = start
  for name in to { relay.submit(name, :receipt, ["{name}@a.test"]) }

  var batches = to.map(name => relay.expect_batch(["{name}@a.test"]))
  for pause in [2s, 4s, 8s, 16s, 32s] {
    for batch in batches { relay.settle(batch, outcome, now) }
    now += max(pause, rest)
    expect relay.next_time() == now
    batches = [relay.expect_batch(["ann@a.test"], now)]
  }
}

test "a restart keeps the pace, and retries nobody who was handed the message" {
  var relay = Dispatcher.resume(Ledger.new(), start)
  relay.submit("m", :receipt, ["ann@a.test", "bo@a.test", "di@b.test"])
  batch = relay.expect_batch(["ann@a.test", "bo@a.test"])
  relay.hand_over(batch, [0])
  relay.settle(relay.expect_batch(["di@b.test"]), :answered([:try_later("450")]), start)

  var again = Dispatcher.resume(relay.ledger, start)
  expect again.statuses(batch.id)[0] is :failed(:unconfirmed, _)
  expect again.expect_batch(["bo@a.test"]).gap == 0
  expect again.expect_batch(["di@b.test"], start + 1m).gap == 10
}

test "retries get further apart, and end after five days with the last answer" {
  var relay = Dispatcher.resume(Ledger.new(), start), minutes = List<Int>()
  relay.submit("m", :receipt, ["ann@a.test"])
  while relay.next_time() is some(now) {
    relay.expire(now)
    batch = relay.next_batch(now) else break
    minutes.push((now - start).seconds() / 60)
    relay.settle(batch, :answered([:not_ready("452 full")]), now)
  }

  expect minutes.starts_with([0, 1, 2, 4, 8, 16, 32, 64, 124, 184]) and minutes.last() == 7144
  expect relay.statuses("m") == [:failed(:expired, "452 full")]
  expect relay.take_settled() == ["m"] and relay.take_settled().is_empty()
}

test "a recipient who is being sent to at the deadline expires once that has failed" {
  var relay = Dispatcher.resume(Ledger.new(), start)
  relay.submit("m", :receipt, ["ann@a.test"])
  batch = relay.expect_batch(["ann@a.test"])
  relay.expire(start + 121h)
  expect relay.take_settled().is_empty()

  relay.settle(batch, :unreachable("down"), start + 121h)
  relay.expire(start + 121h)
  expect relay.statuses("m") == [:failed(:expired, "down")] and relay.lanes.is_empty()
}

test "a domain that greylists a long list is slowed, but not stalled" {
  var relay = Dispatcher.resume(Ledger.new(), start), seen = Set<Text>(), now = start
  relay.submit("m", :newsletter, List.filled_by(2000, number => Address("user{number}@a.test")))
  while relay.next_time() is some(time) {
    now = time
    batch = relay.next_batch(now) else panic("its time has come")
    answers = batch.picks.map(pick => {
      if seen.add(pick.address) { Answer.not_ready("451 greylisted") } else { Answer.accepted }
    })

    relay.settle(batch, :answered(answers), now)
    if answers.has(:not_ready("451 greylisted")) { expect relay.ledger.gaps.has("a.test") }
  }

  expect relay.statuses("m").all(status => status is :accepted) and now < start + 2m
}

test "a newsletter that there's no room for goes once there is, and holds up no receipt's retry" {
  var relay = Dispatcher.resume(Ledger.new(), start)
  relay.submit("paid", :receipt, ["ann@a.test"])
  relay.settle(relay.expect_batch(["ann@a.test"]), :answered([:try_later("450")]), start)
  relay.submit("crowd", :newsletter, List.filled_by(80, number => Address("cy@d{number}.test")))
  hanging = List.filled_by(80, _ => relay.next_batch(start) else panic("there's room for 80"))
  relay.submit("news", :newsletter, ["bo@a.test"])
  expect relay.next_batch(start + 59s) is none and relay.next_time() == start + 1m

  relay.settle(relay.expect_batch(["ann@a.test"], start + 1m), :answered([:accepted]), start + 1m)
  now = start + 2m
  expect relay.next_batch(now) is none
  relay.settle(hanging[0], each(Outcome.answered([:accepted]), Outcome.unreachable("down")), now)
  _ = relay.expect_batch(["bo@a.test"], now)
}

fn readers(count: Size) -> List<Address> {
  List.filled_by(count, number => Address("user{number}@a.test"))
}

fn Dispatcher.answer_all(edit self, batch: Batch, answer: Answer, now: Moment = start) {
  @settle(batch, :answered(List.filled(batch.picks.size, answer)), now)
}

test "each split halves the batches, and one that ends late doesn't undo that" {
  var relay = Dispatcher.resume(Ledger.new(), start)
  relay.submit("m", :newsletter, readers(200))
  var batch = relay.expect_batch(readers(100))
  late = relay.expect_batch(readers(200)[100..])
  for size in [50, 25, 12, 6, 3, 1] {
    relay.hand_over(batch, List.filled_by(batch.picks.size, index => index))
    relay.answer_all(batch, :split("550"))
    if size == 12 { relay.answer_all(late, :split("550")) }
    batch = relay.expect_batch(readers(size))
    expect batch.gap == 0
  }

  var again = Dispatcher.resume(relay.ledger, start)
  _ = again.expect_batch(readers(100))
}

test "a limit on batches is forgotten once the domain has no mail left, even if it's slowed" {
  var saved = Ledger.new()
  expect saved.apply(:paced("a.test", each(0, 20)))
  var relay = Dispatcher.resume(saved, start), now = start
  relay.submit("first", :receipt, readers(3))
  batch = relay.expect_batch(readers(3))
  relay.settle(batch, :answered([:split("550"), :split("550"), :refused("554")]), now)
  for to in readers(2) {
    now += 1s
    relay.answer_all(relay.expect_batch([to], now), :accepted, now)
  }

  relay.submit("second", :receipt, readers(100), now)
  _ = relay.expect_batch(readers(100), now + 1s)
}

test "thousands of receipts for one address go in order" {
  var relay = Dispatcher.resume(Ledger.new(), start)
  for number in 0..5000 { relay.submit(number.zero_pad(4), :receipt, ["ann@a.test"]) }
  for number in 0..5000 {
    batch = relay.expect_batch(["ann@a.test"])
    expect batch.id == number.zero_pad(4) and relay.next_batch(start) is none
    relay.answer_all(batch, :accepted)
  }
}

fn Dispatcher.list_by_hand(edit self, list: lists.ListName, mailboxes: List<Text>) {
  @change_lists(Change {
    number: @ledger.last_change + 1,
    list,
    action: :add("by hand"),
    mailboxes,
  })
}

test "a batch isn't interrupted for a change, but its retry obeys it, even after a split" {
  var relay = Dispatcher.resume(Ledger.new(), start)
  relay.submit("m", :newsletter, ["Ann@a.test", "bo@a.test", "cy@a.test", "di@a.test"])
  batch = relay.next_batch(start) else panic("a batch is due")
  relay.list_by_hand(:unsubscribed, ["ann@a.test", "bo@a.test", "cy@a.test"])
  relay.list_by_hand(:blocked, ["bo@a.test", "cy@a.test"])

  again = each(Answer.split("550"), Answer.try_later("450"), Answer.not_tried)
  relay.settle(batch, :answered([again, again, :accepted, again]), start)
  _ = relay.expect_batch(["di@a.test"], start + 1m)
  expect relay.statuses("m")[..3]
    == [:failed(:unsubscribed, "by hand"), :failed(:blocked, "by hand"), :accepted]
}

test "somebody who unsubscribed is named for that, even if their turn never comes" {
  var relay = Dispatcher.resume(Ledger.new(), start)
  for kind in Kind.all { relay.submit(kind.name, kind, ["ann@a.test"]) }
  relay.list_by_hand(:unsubscribed, ["ann@a.test"])
  relay.expire(start + 121h)
  expect relay.statuses("newsletter") == [:failed(:unsubscribed, "by hand")]
  expect relay.statuses("receipt") == [:failed(:expired, "its turn never came")]
}
