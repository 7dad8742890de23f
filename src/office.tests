// The journal is only compacted after 4 MiB, which no other test writes. These do it far sooner.
import sim
import system { FakeDisk }
import ./address { Address }
import ./answer { Answer }
import ./ledger { Ledger }
import ./lists { Action, Change, ListName }

with Fs, Disk, FileInfo, FileControl = FakeDisk.new()

fn open_desk() -> Desk {
  var desk = Desk.open("journal", Changes.at("changes"))
  desk.journal.set_checkpoint_size(1)
  desk
}

// Does what a command does.
fn leave_change(list: ListName, action: Action, mailbox: Str) {
  pending = Changes.at("changes")
  _lock = pending.lock()
  number = (pending.last_number() else 0) + 1
  pending.save(Change { number, list, action, mailboxes: [mailbox] })
}

// Takes a message through each kind of entry, and calls `saved` after each change.
fn Desk.send_one(edit self, id: Str, saved: fn(Ledger)) {
  recipients = ["ann", "bo", "cy"].map(name => Address("{name}@{id}.test"))
  envelope = Envelope { sender: "shop@home.test", kind: :receipt, recipients }
  leave_change(:unsubscribed, :add("by hand"), recipients[0])
  @admit([Arrival { id, envelope }])
  saved(@dispatcher.ledger)

  batch = @next_batch() else return  // It waits if the clock has been set back.
  @hand_over(batch, [0])
  saved(@dispatcher.ledger)

  @settle(batch, :answered([Answer.accepted, :no_such_person("550"), :try_later("450")]))
  saved(@dispatcher.ledger)
}

test "the journal reads back as the ledger, however often it's compacted" {
  var desk = open_desk()
  for number in 0..20 {
    desk.send_one("m{number}", ledger => { expect journal.read_ledger("journal") == ledger })
  }
}

// Returns the ledger as it was after the last change that was saved.
fn work_until_failure() -> Ledger {
  var latest = Ledger.new()
  {
    var desk = open_desk()
    for id in ["a", "b"] {
      desk.send_one(id, ledger => { latest = ledger })
    }
  } catch _ {}

  latest
}

test "a disk that fails as the journal is compacted loses no change that was saved" {
  latest = simulate(() => work_until_failure())
  Disk.restart(Sim.below(9))
  expect_journal_has(latest)
}

test "a power cut as the journal is compacted loses no change that was saved" {
  last_cut = 180
  cut = each(0..=last_cut)
  Disk.power_loss_after = cut
  latest = work_until_failure()

  // So the cuts have covered all of the work.
  expect cut < last_cut or latest.lists.blocked.size == 2
  Disk.restart(each(0..4))
  expect_journal_has(latest)
}

fn expect_journal_has(latest: Ledger) {
  // The change that failed may have been saved too, so the journal can be one ahead.
  found = journal.read_ledger("journal")
  expect latest.lists.blocked.all((mailbox, _) => found.lists.blocked.has(mailbox))
  expect latest.lists.unsubscribed.all((mailbox, _) => found.lists.unsubscribed.has(mailbox))
  expect found.last_change >= latest.last_change
  expect latest.gaps.all((domain, gap) => found.gaps.get(domain) == gap)
  for id, message in latest.mails {
    for position, was in message.recipients {
      now = found.mails[id].recipients[position]
      expect now == was or not was.status.is_settled()
      expect was.status is not :handed_over or now.status is :handed_over | :accepted
    }
  }
}

fn Desk.admit_receipt(edit self, id: Str) {
  envelope = Envelope { sender: "shop@home.test", kind: :receipt, recipients: ["ann@a.test"] }
  @admit([Arrival { id, envelope }])
}

test "each step obeys the changes that were left before it" {
  var desk = open_desk()
  desk.admit_receipt("first")
  leave_change(:blocked, :add("by hand"), "ann@a.test")
  expect desk.next_batch() is none
  expect journal.read_ledger("journal").mails["first"].recipients[0].status
    == :failed(:blocked, "by hand")

  leave_change(:blocked, :remove, "ann@a.test")
  desk.admit_receipt("second")
  batch = desk.next_batch() else panic("she has been unblocked")
  expect batch.id == "second"

  // The refusal comes after these, so they don't undo it.
  for action in [Action.add("again"), :remove] { leave_change(:blocked, action, "ann@a.test") }
  desk.settle(batch, :answered([:no_such_person("550")]))
  expect desk.next_batch() is none
  expect journal.read_ledger("journal").lists.blocked.get("ann@a.test") == "550"
}

fn queue_receipt_and_block() {
  var desk = open_desk()
  desk.admit_receipt("m")
  leave_change(:blocked, :add("by hand"), "ann@a.test")
  desk.catch_up()
}

test "somebody who is unblocked while no worker runs keeps the mail that was waiting" {
  queue_receipt_and_block()
  leave_change(:blocked, :remove, "ann@a.test")
  var desk = open_desk()
  expect desk.next_batch()?.id == "m"
}
