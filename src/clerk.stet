// Keeps the spool's files and the ledger in step.
//
// A file enters queue/ before its message enters the ledger, and leaves before its message does. So
// after a crash, a file that the ledger doesn't know is one that has never been sent.
import ./office { Arrival, Office }
import ./spool { Spool }

// Admits whatever the last run moved to the queue and didn't record, along with any new mail.
pub fn recover(mail: Spool) {
  _ = mail.take_in()
  mail.sync()
  admit(mail, mail.queued_ids().filter(id => not Office.knows(id)))
}

pub fn take_in(mail: Spool) { admit(mail, mail.take_in()) }

fn admit(mail: Spool, ids: [Text]) {
  var arrivals = List<Arrival>()
  for id in ids {
    envelope = mail.open(id).envelope() catch spool.Damaged(_) {
      Log.line("{id}: the file is damaged, so it was moved to undelivered/")
      mail.set_aside(id)
      continue
    }

    arrivals.push(Arrival { id, envelope })
  }

  if not arrivals.is_empty() { Office.admit(arrivals) }
}

pub fn clear_settled(mail: Spool) {
  ids = Office.collect_settled()
  if ids.is_empty() { return }

  for id in ids { mail.remove(id) }
  mail.sync()
  Office.remove(ids)
}
