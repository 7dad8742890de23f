// Keeps the spool's files and the ledger in step.
//
// A file enters queue/ before its message enters the ledger, and leaves before its message does. So
// after a crash, a file that the ledger doesn't know is one that has never been sent.
import io
import ./config { Hostname }
import ./envelope { Envelope }
import ./mail { Mail }
import ./office { Arrival, Office }
import ./report
import ./spool { Spool }

// Admits whatever the last run moved to the queue and didn't record, along with any new mail.
pub fn recover(files: Spool) {
  files.remove_unfinished()
  files.sync()
  var arrivals = List<Arrival>()
  for left in read_arrivals(files, files.queued_ids().filter(id => not Office.knows(id))) {
    // A report that the ledger doesn't know is still due, so it will be written again.
    if left.envelope.sender is none { files.remove(left.id) } else { arrivals.push(left) }
  }

  Office.admit(arrivals + read_arrivals(files, files.take_in()))
}

pub fn take_in(files: Spool) {
  arrivals = read_arrivals(files, files.take_in())
  if not arrivals.is_empty() { Office.admit(arrivals) }
}

pub fn clear_changes(files: Spool) {
  if Office.last_saved_change() is some(number) { files.changes().remove_through(number) }
}

fn read_arrivals(files: Spool, ids: [Text]) -> List<Arrival> {
  var arrivals = List<Arrival>()
  for id in ids {
    envelope = read_envelope(files, id) else {
      Log.line("{id}: the file is damaged or can't be read, so it was moved to undelivered/")
      files.set_aside(id)
      continue
    }

    arrivals.push(Arrival { id, envelope })
  }

  arrivals
}

// Returns none if the trouble is this one file's, which mustn't stop everyone else's mail.
fn read_envelope(files: Spool, id: Str) -> Envelope? {
  files.open(id).envelope() catch e {
    if e is io.Error { reason: :denied | :is_folder | :not_file, .. } | spool.Damaged(_) {
      return none
    }

    fail e
  }
}

// Reports the failures of each message whose recipients are all settled, and then forgets it.
pub fn clear_settled(files: Spool, hostname: Hostname) {
  claim before queue_report(_, id, message, _) { last Office.settled_mail(id) returned message }

  // A file that came back after a power cut would be sent again, if the ledger had forgotten it.
  claim before Spool.remove(_, _) { not Spool.sync called }
  claim before Office.remove(_) { Spool.sync returned _ }

  ids = Office.collect_settled()
  if ids.is_empty() { return }

  for id in ids {
    message = Office.settled_mail(id)
    if message.is_report_due() { queue_report(files, id, message, hostname) }
    if message.sender is none and message.has_failures() {
      Log.line("{id}: this report wasn't delivered, so it was moved to undelivered/")
      files.set_aside(id)
    } else {
      files.remove(id)
    }
  }

  files.sync()
  Office.remove(ids)
}

fn queue_report(files: Spool, id: Str, message: Mail, hostname: Hostname) {
  // A message only counts as reported once its own report is in the queue, addressed to its sender.
  claim before Office.admit_report(about, arrival) {
    about == id
      and arrival.envelope.sender is none
      and message.sender is some(sender)
      and arrival.envelope.recipients == [sender]
      and last report.write(id, message) returned written
      and last Spool.enqueue(_, arrival.envelope, written) returned arrival.id
  }

  sender = message.sender else panic("a report is only due to a sender")
  headers = files.open(id).headers() catch spool.Damaged(_) { [] }
  envelope = Envelope { sender: none, kind: :receipt, recipients: [sender] }
  report_id = files.enqueue(envelope, report.write(id, message, headers, hostname, Clock.now()))
  Office.admit_report(id, Arrival { id: report_id, envelope })
  Log.line("{id}: its failures are reported to {sender} in {report_id}")
}
