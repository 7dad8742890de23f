// The commands that change the lists. They work whether or not a worker is running.
import cli
import error
import io
import ./address { Address }
import ./address_file
import ./journal
import ./lists { Change, ListName }
import ./spool { Spool }

const max_reason_bytes = 200

type Reason = Text
  where is_reason(it), "must be up to 200 bytes, not blank, and have no control characters"

fn is_reason(text: Str) -> Bool {
  not text.is_blank() and text.size <= max_reason_bytes and not text.has_controls()
}

pub data AddOptions {
  addresses: List<Address>,
  file: List<cli.File>,        // a file of addresses, one on each line
  reason: Reason = "by hand",  // what the listing and the reports say
}

pub AddOptions is cli.Cli {
  addresses as "ADDRESS", file as "--file PATH", reason as "--reason TEXT"
}

pub data RemoveOptions {
  addresses: List<Address>,
  file: List<cli.File>,  // a file of addresses, one on each line
}

pub RemoveOptions is cli.Cli { addresses as "ADDRESS", file as "--file PATH" }

fn read_mailboxes(addresses: [Address], files: [cli.File]) -> List<Text> {
  var mailboxes = Set.of(addresses.map(each => address.mailbox(each)))
  for file in files {
    for each in address_file.read(file.path()) { mailboxes.add(address.mailbox(each)) }
  }

  if mailboxes.is_empty() { fail error.other("there are no addresses") }
  mailboxes.keys()
}

// The journal can be slow to read, so it's only asked if changes/ is new, or has been emptied.
fn next_number(files: Spool) -> Size {
  (files.changes().last_number() else journal.read_ledger(files.journal()).last_change) + 1
}

pub fn add(folder: Path, list: ListName, options: AddOptions) {
  mailboxes = read_mailboxes(options.addresses, options.file)
  io.make_folders(folder)  // This syncs its name, in case whoever made it hasn't.
  files = Spool.create(folder)
  _lock = files.changes().lock()
  change = Change { number: next_number(files), list, action: :add(options.reason), mailboxes }
  files.changes().save(change)
}

pub fn remove(folder: Path, list: ListName, options: RemoveOptions) {
  mailboxes = read_mailboxes(options.addresses, options.file)
  absent = remove_listed(Spool.at(folder), list, mailboxes)
  if absent.is_empty() { return }
  io.print_error(absent.map(mailbox => "relay: {mailbox} wasn't {list.name}").join("\n"))
}

// Returns those that weren't on the list. They're left out of the change, so that it can't undo a
// refusal that comes meanwhile.
fn remove_listed(files: Spool, list: ListName, mailboxes: [Text]) -> List<Text> {
  _lock = files.changes().lock()
  listed = journal.read_lists(files.journal(), files.changes())
  present = mailboxes.filter(mailbox => listed.named(list).has(mailbox))

  // Even an empty change is saved. That makes one that a killed command left durable too.
  change = Change { number: next_number(files), list, action: :remove, mailboxes: present }
  files.changes().save(change)
  mailboxes.filter(mailbox => not listed.named(list).has(mailbox))
}
