// The run command, which sends mail until it's stopped.
import cli
import sockets
import tasks
import ./clerk
import ./config { Config }
import ./courier
import ./office { Desk, Office }
import ./pool { IdleSessions, Pool }
import ./spool { Spool }

const couriers = 100  // how many batches can be on their way at once, over all domains
const poll_interval = 200ms
const shutdown_grace = 30s

pub data Options {
  config: cli.File,   // a JSON file with the host name, resolver, routes and backup
  until_empty: Bool,  // exit once no mail is left
}

pub Options is cli.Cli

// Returns after SIGTERM or Ctrl-C. It fails if the spool can't be read or written, since it
// couldn't then keep track of who has had what.
pub fn run(folder: Path, setup: Config, until_empty: Bool) {
  files = Spool.create(folder)
  with Office = Desk.open(files.journal(), files.changes()), Pool = IdleSessions.new() {
    clerk.recover(files)
    _ = sockets.until_signal([:term, :int], shutdown_grace, () => {
      tasks.all(
        () => unless_stopping(() => keep_house(files, setup, until_empty)),
        () => tasks.each_index(couriers, _ => unless_stopping(() => courier.run(files, setup))),
      )
    })

    pool.close_all()
  }
}

fn keep_house(files: Spool, setup: Config, until_empty: Bool) {
  loop {
    clerk.clear_settled(files, setup.hostname)
    clerk.take_in(files)
    clerk.clear_changes(files)
    pool.trim()
    if until_empty and Office.is_empty() { return tasks.cancel_siblings() }
    if tasks.sleep(poll_interval) is not :woke { return }
  }
}

// Stopping makes file calls fail. The next run picks up from there, as it would after a crash.
fn unless_stopping<E>(work: fn() fails E) {
  work() catch e {
    if not tasks.is_canceled() { fail e }
  }
}
