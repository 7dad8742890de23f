// relay --spool FOLDER COMMAND
import cli
import io
import ./submit

// Sends a company's outgoing mail, at a pace that each receiving domain accepts.
data Relay {
  spool: cli.File,  // where the mail and the blocked list are kept
  command: Command,
}

type Command =
  | submit(submit.Options)  // queue a message, and print its id

Relay is cli.Cli { spool as "--spool FOLDER", command as "COMMAND" }

fn run(relay: Relay) {
  folder = relay.spool.path()
  match relay.command {
    :submit(options) => submit.run(folder, options)
  }
}

fn main() -> u8 {
  relay = cli.read<Relay>("relay") catch e { return cli.report(e) }
  run(relay) catch e { return io.report(1, "relay: {e}") }
  0
}
