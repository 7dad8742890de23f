// The dispatcher, shared by the worker's tasks. Each change is on disk before its caller goes on.
import backoff
import bytes
import error
import tasks
import server/wal
import ./dispatcher { Batch, Dispatcher, Outcome }
import ./envelope { Envelope }
import ./ledger { Entry, Ledger }
import ./mail { Mail }

const journal_name = "ledger"
const changed = tasks.Notify.new()

pub data Arrival { id: Text, envelope: Envelope }

pub type Desk { dispatcher: Dispatcher, journal: wal.BlockingLog }
  claim @dispatcher.has_lost_nobody()
  claim every method except [settle] {
    identical(@dispatcher.ledger.lists.blocked, old @dispatcher.ledger.lists.blocked)
  }
  // Each change is saved before its caller goes on.
  claim every method except [next_batch] {
    if succeeds { @dispatcher.unsaved.is_empty() }
  }

pub shared port Office = Desk {
  knows,
  admit,
  next_batch,
  next_time,
  hand_over,
  settle,
  collect_settled,
  settled_mail,
  admit_report,
  remove,
  is_empty,
}

// Fails if another worker has the journal open.
pub fn Desk.open(folder: Path) -> Desk {
  var saved = Ledger.new()
  journal = wal.open_blocking(folder, journal_name, record => replay(edit saved, record))
  Desk { dispatcher: Dispatcher.resume(saved, Clock.now()), journal }
}

// Reads the journal without disturbing a worker. It's only busy while the worker compacts it.
pub fn read_ledger(folder: Path) -> Ledger {
  backoff.retry(should_retry: e => e.cause is :busy, max_attempts: 8, attempt: () => {
    var saved = Ledger.new()
    wal.read(folder, journal_name, record => replay(edit saved, record)) catch e {
      if e.cause is not :missing { fail e }  // Otherwise no worker has run yet.
    }

    saved
  })
}

// A record holds all the entries of one change, so a crash keeps all of them or none.
fn replay(edit saved: Ledger, record: [u8]) -> Bool {
  var at = 0
  while at < record.size {
    entry = bytes.try_decode_at<Entry>(record, edit at) else return false
    if not saved.apply(entry) { return false }
  }

  true
}

fn Desk.save(edit self) {
  claim if succeeds and not (old @dispatcher.unsaved).is_empty() {
    wal.BlockingLog.append returned _
  }

  claim before wal.BlockingLog.append(_, record) { record == old @dispatcher.unsaved }
  claim before Dispatcher.mark_saved(_) { wal.BlockingLog.append returned _ }

  if @dispatcher.unsaved.is_empty() { return }
  @journal.append(@dispatcher.unsaved)
  @dispatcher.mark_saved()
  @journal.checkpoint_if_due(
    put => @dispatcher.ledger.each_entry(entry => put(bytes.encode(entry)))
  )
}

fn Desk.knows(self, id: Str) -> Bool { @dispatcher.ledger.mails.has(id) }
fn Desk.is_empty(self) -> Bool { @dispatcher.ledger.mails.is_empty() }
fn Desk.next_time(self) -> Moment? { @dispatcher.next_time() }

// The messages are admitted together, so that a receipt among them goes ahead of a newsletter.
fn Desk.admit(edit self, arrivals: [Arrival]) fails error.Error {
  now = Clock.now()
  for arrival in arrivals { @dispatcher.admit(arrival.id, arrival.envelope, now) }
  @save()
  changed.wake_all()
}

// This needn't be saved. After a crash, the batch's recipients are simply waiting again.
fn Desk.next_batch(edit self) -> Batch? { @dispatcher.next_batch(Clock.now()) }

fn Desk.hand_over(edit self, batch: Batch, indexes: [Size]) fails error.Error {
  claim every index in indexes { @dispatcher.is_handed_over(batch, index) }

  @dispatcher.hand_over(batch, indexes)
  @save()
}

fn Desk.settle(edit self, batch: Batch, outcome: Outcome) fails error.Error {
  claim every mailbox: Text {
    @dispatcher.ledger.lists.blocked.has(mailbox)
      == ((old @dispatcher).ledger.lists.blocked.has(mailbox)
        or dispatcher.is_unknown_in(mailbox, batch, outcome, batch.picks.size))
  }

  @dispatcher.settle(batch, outcome, Clock.now())
  @save()
  changed.wake_all()
}

// Expires old mail, and returns the messages that have been settled since the last call.
fn Desk.collect_settled(edit self) -> List<Text> fails error.Error {
  planned = @next_time()
  @dispatcher.expire(Clock.now())
  @save()
  if @next_time() != planned { changed.wake_all() }
  @dispatcher.take_settled()
}

fn Desk.settled_mail(self, id: Str) -> Mail { @dispatcher.ledger.mails[id] }

fn Desk.admit_report(edit self, about: Str, report: Arrival) fails error.Error {
  @dispatcher.admit_report(about, report.id, report.envelope, Clock.now())
  @save()
  changed.wake_all()
}

fn Desk.remove(edit self, ids: [Text]) fails error.Error {
  for id in ids { @dispatcher.remove(id) }
  @save()
}

// Returns none once the task is canceled.
pub fn wait_for_batch() -> Batch? {
  while not tasks.is_canceled() {
    if Office.next_batch() is some(batch) { return batch }

    // A sleep doesn't follow the date, so this looks again each minute in case that has been set.
    planned = Office.next_time()
    timeout = if planned is some(time) { min(time - Clock.now(), 1m) } else { forever }
    _ = changed.wait_until(timeout, () => Office.next_time() != planned)
  }

  none
}
