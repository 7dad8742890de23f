// Takes batches to their domains' servers, or else to the backup, one after another.
import settings
import smtp
import tasks
import ./answer { Answer }
import ./config { Config, Hostname }
import ./dispatcher { Batch, Outcome }
import ./office { Office }
import ./pool { Pool }
import ./routing { Server }
import ./session { Letter, Session }
import ./spool { Spool }

// The pool keeps the backup's connections under this name, which can't be a domain's.
const backup_name = "the backup"

// Runs until the task is canceled. It fails if the spool can't be read or written.
pub fn run(files: Spool, setup: Config) {
  claim before Office.settle(batch, outcome) { last deliver(batch) returned outcome }

  while office.wait_for_batch() is some(batch) {
    outcome = deliver(batch, files, setup)
    tasks.uncanceled(forever, () => Office.settle(batch, outcome))
    log_outcome(batch, outcome)
    pool.trim()
  }
}

fn deliver(batch: Batch, files: Spool, setup: Config) -> Outcome {
  // A missing file, a missing domain or a lost connection can't block anybody.
  claim if succeeds and blocks_somebody(result) { Session.send returned result }

  stored = files.open(batch.id) catch spool.Damaged(_) {
    return same_answer(batch, :refused("the relay's copy of the message was removed or damaged"))
  }

  letter = Letter { sender: batch.sender, to: batch.picks.map(pick => pick.address), stored }

  outcome = send_to_domain(batch, letter, setup)
  backup = setup.backup else return outcome
  :unreachable(why) = outcome else return outcome
  if tasks.is_canceled() { return outcome }

  Log.line("{batch.domain}: using the backup: {why}")
  match send_to_backup(backup, batch, letter, setup.hostname) {
    :answered(answers) => :answered(answers)
    :unreachable(trouble) | :turned_away(trouble) => {
      Log.line("{batch.domain}: the backup failed too: {trouble}")
      outcome
    }
  }
}

fn send_to_domain(batch: Batch, letter: Letter, setup: Config) -> Outcome {
  claim if succeeds and blocks_somebody(result) { Session.send returned result }

  if send_on_idle(batch.domain, batch, letter) is some(outcome) { return outcome }
  match routing.find(batch.domain, setup) {
    :servers(servers) => send_to_first_willing(servers, batch, letter, setup.hostname)
    :nowhere(why) => same_answer(batch, :refused(why))
    :unknown(why) => :unreachable(why)
  }
}

fn send_to_backup(
  peer: settings.Peer,
  batch: Batch,
  letter: Letter,
  hostname: Hostname,
) -> Outcome {
  claim if succeeds and blocks_somebody(result) { Session.send returned result }

  send_on_idle(backup_name, batch, letter)
    else send_to(backup_name, :routed(peer), batch, letter, hostname)
}

// A server may close an idle connection at any time, so that's not held against it.
fn send_on_idle(destination: Str, batch: Batch, letter: Letter) -> Outcome? {
  claim if succeeds and result is some(outcome) { Session.send returned outcome }

  while Pool.borrow(destination) is some(idle) {
    var reused = take idle
    reused.begin(letter)
    outcome = send(edit reused, batch, letter)
    if outcome is :answered(_) {
      pool.keep(destination, reused)
      return outcome
    }
  }

  none
}

fn send_to_first_willing(
  servers: [Server],
  batch: Batch,
  letter: Letter,
  hostname: Hostname,
) -> Outcome {
  claim if succeeds and blocks_somebody(result) { Session.send returned result }

  var trouble: Outcome? = none
  for server in servers {
    outcome = send_to(batch.domain, server, batch, letter, hostname)
    if outcome is :answered(_) { return outcome }

    // A refusal says more about the domain than another of its servers that's down.
    if trouble is not some(:turned_away(_)) { trouble = outcome }
  }

  trouble else panic("a route has at least one server")
}

// Uses TLS if the server offers it, and goes without if that turns out to be broken.
fn send_to(
  destination: Str,
  server: Server,
  batch: Batch,
  letter: Letter,
  hostname: Hostname,
  start_tls: smtp.StartTls = :if_offered,
) -> Outcome {
  claim if succeeds and blocks_somebody(result) { Session.send returned result }

  var fresh = Session.open(server, hostname, start_tls, letter) catch e {
    return :unreachable(e.why)
  }

  outcome = send(edit fresh, batch, letter)
  if fresh.has_failed_at_tls() {
    fresh.quit()
    return send_to(destination, server, batch, letter, hostname, :never)
  }

  pool.keep(destination, fresh)
  outcome
}

fn send(edit begun: Session, batch: Batch, letter: Letter) -> Outcome {
  // The message is only completed once the ledger has been told who is about to get it.
  claim before smtp.Client.end_data(_, _) { Office.hand_over(batch) returned _ }

  begun.send(letter, taken => Office.hand_over(batch, taken))
}

spec fn blocks_somebody(outcome: Outcome) -> Bool {
  outcome is :answered(answers) and any each in answers { each is :no_such_person(_) }
}

fn same_answer(batch: Batch, answer: Answer) -> Outcome {
  :answered(List.filled(batch.picks.size, answer))
}

fn log_outcome(batch: Batch, outcome: Outcome) {
  match outcome {
    :answered(answers) => for index, pick in batch.picks {
      Log.line("{batch.id} {pick.address}: {describe(answers[index]) else continue}")
    }
    :unreachable(why) | :turned_away(why) => Log.line("{batch.domain}: unavailable: {why}")
  }
}

fn describe(answer: Answer) -> LogLine? {
  match answer {
    :accepted => "accepted"
    :try_later(why) | :not_ready(why) => "deferred: {why}"
    :not_tried | :split(_) => none
    :no_such_person(why) => "refused and blocked: {why}"
    :refused(why) => "refused: {why}"
    :unconfirmed(why) => "unconfirmed: {why}"
  }
}
