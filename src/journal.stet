// Reads the ledger back from its journal. Only the worker opens that for writing.
import backoff
import bytes
import server/wal
import ./changes { Changes }
import ./ledger { Entry, Ledger }
import ./lists { Lists }

const name = "ledger"

// Returns the ledger with every change that commands have left, and the log to append to. It fails
// if another worker has the journal open.
pub fn open(folder: Path, pending: Changes) -> (Ledger, wal.BlockingLog) {
  var saved = Ledger.new()
  var log = wal.open_blocking(folder, name, record => replay(edit saved, record))

  // These come first, or resuming would fail the mail of somebody who has since been unblocked.
  missed = pending.after(saved.last_change).flat_map(change => bytes.encode(Entry.changed(change)))
  if not missed.is_empty() {
    log.append(missed)
    if not replay(edit saved, missed) { panic("the changes are new, and in order") }
  }

  (saved, log)
}

// Reads the journal without disturbing a worker. It's only busy while the worker compacts it.
pub fn read_ledger(folder: Path) -> Ledger {
  backoff.retry(should_retry: e => e.cause is :busy, max_attempts: 8, attempt: () => {
    var saved = Ledger.new()
    wal.read(folder, name, record => replay(edit saved, record)) catch e {
      if e.cause is not :missing { fail e }  // Otherwise no worker has run yet.
    }

    saved
  })
}

// The lists with every change that has been made, whether or not a worker has seen it.
pub fn read_lists(folder: Path, pending: Changes) -> Lists {
  // A worker may be moving a change into the journal. In this order, one or the other has it.
  left = pending.all()
  saved = read_ledger(folder)
  var listed = saved.lists
  for change in left {
    if change.number > saved.last_change { listed.apply(change) }
  }

  listed
}

// A record holds all the entries of one change, so a crash keeps all of them or none.
fn replay(edit saved: Ledger, record: [u8]) -> Bool {
  var at = 0
  while at < record.size {
    entry = bytes.try_decode_at<Entry>(record, edit at) else return false
    if not saved.apply(entry) { return false }
  }

  true
}
