// The submit command, which leaves a message for the worker. It needn't be running.
import cli
import error
import io
import ./address { Address }
import ./address_file
import ./envelope { Envelope, Kind }
import ./spool { Spool }

pub data Options {
  from: Address,            // the sender, who gets the report of any failures
  to: List<Address>,        // a recipient
  to_file: List<cli.File>,  // a file of recipients, one on each line
  kind: Kind,               // receipts go ahead of newsletters
  message: cli.File?,       // the message with its headers, if it isn't on standard input
}

pub Options is cli.Cli {
  from as "--from ADDRESS"
  to as "--to ADDRESS"
  kind as "--kind"
  message as "MESSAGE"
}

pub fn run(folder: Path, options: Options) {
  var recipients = copy options.to
  for file in options.to_file { recipients += address_file.read(file.path()) }
  if recipients.is_empty() { fail error.other("there are no recipients") }

  var message = io.reader_or_stdin(options.message?.path())
  if message.fill(1) == 0 { fail error.other("the message is empty") }

  envelope = Envelope { sender: options.from, kind: options.kind, recipients }
  Console.print(Spool.create(folder).submit(envelope, message))
}
