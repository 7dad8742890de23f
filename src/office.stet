// The dispatcher, shared by the worker's tasks. Each change is on disk before its caller goes on.
//
// A step that reads the lists or adds to them first applies the changes that commands have left.
import bytes
import error
import io
import tasks
import server/wal
import ./changes { Changes }
import ./dispatcher { Batch, Dispatcher }
import ./envelope { Envelope }
import ./journal
import ./mail { Mail }
import ./outcome { Outcome }

const changed = tasks.Notify.new()

pub data Arrival { id: Text, envelope: Envelope }

pub type Desk { dispatcher: Dispatcher, journal: wal.BlockingLog, pending: Changes }
  claim @dispatcher.has_lost_nobody()
  claim every method except [settle] { @has_new_change(old self) or @keeps_lists(old self) }
  // Each change is saved before its caller goes on. Only the other methods call `catch_up`.
  claim every method except [catch_up] {
    if succeeds { @dispatcher.unsaved.is_empty() }
  }

// Whether a command's change has been applied since then.
spec fn Desk.has_new_change(self, before: Desk) -> Bool {
  @dispatcher.ledger.last_change > before.dispatcher.ledger.last_change
}

spec fn Desk.keeps_lists(self, before: Desk) -> Bool {
  @dispatcher.ledger.last_change == before.dispatcher.ledger.last_change
    and identical(@dispatcher.ledger.lists, before.dispatcher.ledger.lists)
}

pub shared port Office = Desk {
  knows,
  admit,
  next_batch,
  next_time,
  hand_over,
  settle,
  collect_settled,
  settled_mail,
  admit_report,
  remove,
  is_empty,
  last_saved_change,
}

// Fails if another worker has the journal open.
pub fn Desk.open(folder: Path, pending: Changes) -> Desk {
  (saved, log) = journal.open(folder, pending)
  Desk { dispatcher: Dispatcher.resume(saved, Clock.now()), journal: log, pending }
}

fn Desk.save(edit self) {
  claim if succeeds and not (old @dispatcher.unsaved).is_empty() {
    wal.BlockingLog.append returned _
  }

  claim before wal.BlockingLog.append(_, record) { record == old @dispatcher.unsaved }
  claim before Dispatcher.mark_saved(_) { wal.BlockingLog.append returned _ }

  if @dispatcher.unsaved.is_empty() { return }
  @journal.append(@dispatcher.unsaved)
  @dispatcher.mark_saved()
  @journal.checkpoint_if_due(
    put => @dispatcher.ledger.each_entry(entry => put(bytes.encode(entry)))
  )
}

// A large change takes a while, so this looks again until it finds that there's none left.
fn Desk.catch_up(edit self) {
  claim if succeeds {
    last Changes.after(_, @dispatcher.ledger.last_change) returned []
  }

  loop {
    invariant @has_new_change(old self) or @keeps_lists(old self)

    missed = @pending.after(@dispatcher.ledger.last_change)
    if missed.is_empty() { return }
    for change in take missed { @dispatcher.change_lists(change) }

    @save()
  }
}

// The changes up to this number are safe in the journal. It's none while that isn't known.
fn Desk.last_saved_change(edit self) -> Size? fails error.Error {
  @save()  // Another task's save may just have failed.
  if @journal.is_ok() { @dispatcher.ledger.last_change } else { none }
}

fn Desk.knows(self, id: Str) -> Bool { @dispatcher.ledger.mails.has(id) }
fn Desk.is_empty(self) -> Bool { @dispatcher.ledger.mails.is_empty() }
fn Desk.next_time(self) -> Moment? { @dispatcher.next_time() }

// The messages are admitted together, so that a receipt among them goes ahead of a newsletter.
fn Desk.admit(edit self, arrivals: [Arrival]) fails error.Error | io.Error {
  claim before Dispatcher.admit(_, _, _, _) { Desk.catch_up returned _ }

  @catch_up()
  now = Clock.now()
  for arrival in arrivals { @dispatcher.admit(arrival.id, arrival.envelope, now) }
  @save()
  changed.wake_all()
}

// After a crash, the batch's recipients are simply waiting again. Those whom a list ruled out are
// saved as failed, so that they stay failed if they leave the list.
fn Desk.next_batch(edit self) -> Batch? fails error.Error | io.Error {
  claim before Dispatcher.next_batch(_, _) { Desk.catch_up returned _ }

  @catch_up()
  batch = @dispatcher.next_batch(Clock.now())
  @save()
  batch
}

fn Desk.hand_over(edit self, batch: Batch, indexes: [Size]) fails error.Error {
  claim every index in indexes { @dispatcher.is_handed_over(batch, index) }

  @dispatcher.hand_over(batch, indexes)
  @save()
}

fn Desk.settle(edit self, batch: Batch, outcome: Outcome) fails error.Error | io.Error {
  claim fails or @has_new_change(old self) or every mailbox: Text {
    @dispatcher.ledger.lists.blocked.has(mailbox)
      == ((old @dispatcher).ledger.lists.blocked.has(mailbox)
        or dispatcher.is_unknown_in(mailbox, batch, outcome, batch.picks.size))
  }

  claim before Dispatcher.settle(_, _, _, _) { Desk.catch_up returned _ }

  @catch_up()
  @dispatcher.settle(batch, outcome, Clock.now())
  @save()
  changed.wake_all()
}

// Expires old mail, and returns the messages that have been settled since the last call.
fn Desk.collect_settled(edit self) -> List<Text> fails error.Error | io.Error {
  @catch_up()
  planned = @next_time()
  @dispatcher.expire(Clock.now())
  @save()
  if @next_time() != planned { changed.wake_all() }
  @dispatcher.take_settled()
}

fn Desk.settled_mail(self, id: Str) -> Mail { @dispatcher.ledger.mails[id] }

fn Desk.admit_report(edit self, about: Str, report: Arrival) fails error.Error | io.Error {
  @catch_up()
  @dispatcher.admit_report(about, report.id, report.envelope, Clock.now())
  @save()
  changed.wake_all()
}

fn Desk.remove(edit self, ids: [Text]) fails error.Error {
  for id in ids { @dispatcher.remove(id) }
  @save()
}

// Returns none once the task is canceled.
pub fn wait_for_batch() -> Batch? {
  while not tasks.is_canceled() {
    // Every idle courier wakes for each batch, and they needn't all look for changes to the lists.
    is_due = Office.next_time() is some(due) and due <= Clock.now()
    if is_due and Office.next_batch() is some(batch) { return batch }

    // A sleep doesn't follow the date, so this looks again each minute in case that has been set.
    planned = Office.next_time()
    timeout = if planned is some(time) { min(time - Clock.now(), 1m) } else { forever }
    _ = changed.wait_until(timeout, () => Office.next_time() != planned)
  }

  none
}
