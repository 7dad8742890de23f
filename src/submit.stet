// The submit command, which leaves a message for the worker. It needn't be running.
import cli
import error
import io
import ./address { Address }
import ./envelope { Envelope, Kind }
import ./spool { Spool }

pub data Options {
  from: Address,            // the sender, who gets the report of any failures
  to: List<Address>,        // a recipient
  to_file: List<cli.File>,  // a file of recipients, one on each line
  kind: Kind,               // receipts go ahead of newsletters
  message: cli.File?,       // the message with its headers, if it isn't on standard input
}

pub Options is cli.Cli {
  from as "--from ADDRESS"
  to as "--to ADDRESS"
  kind as "--kind"
  message as "MESSAGE"
}

pub fn read_addresses(file: Path) -> List<Address> {
  var addresses = List<Address>()
  for index, line in io.read_text(file).lines() {
    if line.is_blank() { continue }
    addresses.push(
      Address.of(line.trim())
        else fail error.other("line {index + 1} of {file.display()} isn't an address: {line}")
    )
  }

  addresses
}

pub fn run(folder: Path, options: Options) {
  var recipients = copy options.to
  for file in options.to_file { recipients += read_addresses(file.path()) }
  if recipients.is_empty() { fail error.other("there are no recipients") }

  var message = io.reader_or_stdin(options.message?.path())
  if message.fill(1) == 0 { fail error.other("the message is empty") }

  envelope = Envelope { sender: options.from, kind: options.kind, recipients }
  Console.print(Spool.create(folder).submit(envelope, message))
}
