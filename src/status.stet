// The commands that show the ledger. They work whether or not a worker is running.
import io
import unicode
import ./address
import ./journal
import ./ledger { Ledger }
import ./lists { ListName }
import ./spool { Spool }

// How many recipients at one domain aren't settled yet.
data Backlog { receipts: Int = 0, newsletters: Int = 0 }

fn backlogs(saved: Ledger) -> Map<Text, Backlog> {
  var by_domain = Map.of(saved.gaps.keys(), domain => (domain, Backlog {}))
  for _, message in saved.mails {
    for recipient in message.recipients {
      if recipient.status.is_settled() { continue }
      edit backlog = by_domain.get_or_insert(address.domain(recipient.address), Backlog {})
      match message.kind {
        :receipt => backlog.receipts += 1
        :newsletter => backlog.newsletters += 1
      }
    }
  }

  by_domain
}

pub fn print_queue(folder: Path) {
  files = Spool.at(folder)
  unseen = files.inbox_size()
  saved = journal.read_ledger(files.journal())
  Console.print("messages: {unseen} new, {saved.mails.size} queued")

  by_domain = backlogs(saved)
  if by_domain.is_empty() { return }

  var rows: List<List<Text>> = [["DOMAIN", "RECEIPTS", "NEWSLETTERS", "PACE"]]
  for domain in by_domain.keys().sorted() {
    pace = if saved.gaps.get(domain) is some(gap) {
      "one per {Duration.from_ms(gap)}"
    } else {
      "full"
    }

    rows.push([domain, "{by_domain[domain].receipts}", "{by_domain[domain].newsletters}", pace])
  }

  io.write_stdout(unicode.format_table(rows, [:left, :right, :right, :left]))
}

pub fn print_list(folder: Path, list: ListName) {
  files = Spool.at(folder)
  listed = journal.read_lists(files.journal(), files.changes())
  reasons = listed.named(list)
  for mailbox in reasons.keys().sorted() { Console.print("{mailbox} {reasons[mailbox]}") }
}
