// relay --spool FOLDER COMMAND
import cli
import io
import settings
import smtp
import ./by_hand
import ./clerk
import ./config
import ./courier
import ./dispatcher
import ./journal
import ./ledger
import ./office
import ./pool
import ./status
import ./submit
import ./worker

// A message is only completed in the one place that saves its handover first.
claim never uses smtp.Client.end_data except [courier.send]

// Answers and reports are only recorded by the functions that have claims about them.
claim never uses office.Office.settle except [courier.run]
claim never uses office.Office.admit_report except [clerk.queue_report]

// A connection is only kept for more mail where that's been found to be safe.
claim never uses pool.Pool.give_back except [pool.keep]

// The ledger only changes by entries that are bound for the journal, or that came from it.
claim never uses ledger.Ledger.apply except [dispatcher.record, journal.replay]
claim never uses dispatcher.Dispatcher.mark_saved except [office.Desk.save]

// Sends a company's outgoing mail, at a pace that each receiving domain accepts.
data Relay {
  spool: cli.File,  // where the mail and the lists are kept
  command: Command,
}

type Command =
  | submit(submit.Options)              // queue a message, and print its id
  | run(worker.Options)                 // send the mail
  | status                              // show each domain's backlog and pace
  | blocked                             // list the blocked addresses
  | block(by_hand.AddOptions)           // send these addresses nothing
  | unblock(by_hand.RemoveOptions)      // take addresses off the blocked list
  | unsubscribed                        // list the unsubscribed addresses
  | unsubscribe(by_hand.AddOptions)     // send these addresses no newsletters
  | resubscribe(by_hand.RemoveOptions)  // take addresses off the unsubscribed list

Relay is cli.Cli { spool as "--spool FOLDER", command as "COMMAND" }

fn load_config() -> config.Config {
  settings.load(() => {
    :run(options) = cli.given<Relay>().command else panic("only run has a config")
    config.read(options.config.path())
  })
}

fn run(relay: Relay) {
  folder = relay.spool.path()
  match relay.command {
    :submit(options) => submit.run(folder, options)
    :run(options) => worker.run(folder, load_config(), options.until_empty)
    :status => status.print_queue(folder)
    :blocked => status.print_list(folder, :blocked)
    :block(options) => by_hand.add(folder, :blocked, options)
    :unblock(options) => by_hand.remove(folder, :blocked, options)
    :unsubscribed => status.print_list(folder, :unsubscribed)
    :unsubscribe(options) => by_hand.add(folder, :unsubscribed, options)
    :resubscribe(options) => by_hand.remove(folder, :unsubscribed, options)
  }
}

fn main() -> u8 {
  relay = cli.read<Relay>("relay") catch e { return cli.report(e) }
  run(relay) catch e { return io.report(1, "relay: {e}") }
  0
}
