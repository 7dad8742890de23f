// Takes batches to their domains' servers, or else to the backup, one after another.
import settings
import smtp
import tasks
import ./address { Address }
import ./answer { Answer }
import ./attempt { Attempt }
import ./config { Config, Hostname }
import ./dispatcher { Batch }
import ./letter { Letter }
import ./office { Office }
import ./outage { Outage }
import ./outcome { Outcome }
import ./pool { Pool }
import ./routing { Destination, Server }
import ./session { Session }
import ./spool { Spool }

// Runs until the task is canceled. It fails if the spool can't be read or written.
pub fn run(files: Spool, setup: Config) {
  claim before Office.settle(batch, outcome) { last deliver(batch) returned outcome }

  while office.wait_for_batch() is some(batch) {
    outcome = deliver(batch, files, setup)
    tasks.uncanceled(forever, () => Office.settle(batch, outcome))
    log_outcome(batch, outcome)
    pool.trim()
  }
}

fn deliver(batch: Batch, files: Spool, setup: Config) -> Outcome {
  // A missing file, a missing domain or a lost connection can't block anybody.
  claim if succeeds and result is :answered(answers) {
    every index, said in answers {
      if said is :no_such_person(_) { was_said_to(batch, index, said) }
    }
  }

  // A batch is offered to its own domain first, and what's said there is read as the domain's.
  claim before offer(_, letter, _) {
    letter.destination == :domain(batch.domain)
      or any offer(_, _, _) returned earlier { earlier.outage is not none }
  }

  // The backup gets one try, and only after an outage at the domain's own servers.
  claim fall_back.calls.size <= 1 and offer.calls.size <= 2
  claim before fall_back(_, failure, at_domain, _, _, _) {
    any offer(_, letter, _) returned attempt {
      letter.destination == :domain(batch.domain)
        and attempt.outage == failure
        and attempt.outcome == at_domain
    }
  }

  stored = files.open(batch.id) catch spool.Damaged(_) {
    return same_answer(batch, :refused("the relay's copy of the message was removed or damaged"))
  }

  to = batch.picks.map(pick => pick.address)
  letter = Letter { sender: batch.sender, to, stored, destination: :domain(batch.domain) }
  attempt = offer(batch, letter, setup)
  if setup.backup is some(backup) and attempt.outage is some(failure) and not tasks.is_canceled() {
    return fall_back(backup, failure, attempt.outcome, batch, letter, setup)
  }

  attempt.outcome
}

// Gives the backup one try at those whom the outage stranded, and returns the whole batch's
// outcome.
fn fall_back(
  backup: settings.Peer,
  failure: Outage,
  at_domain: Outcome,
  batch: Batch,
  take whole: Letter,
  setup: Config,
) -> Outcome {
  claim if succeeds and result is :answered(answers) {
    every index, said in answers {
      if said is :no_such_person(_) {
        (at_domain is :answered(first) and first.get(index) == said)
          or was_said_to(batch, index, said)
      }
    }
  }

  // Unless the backup answers, the batch ends as it would have without one.
  claim if succeeds {
    result == at_domain or any Session.send(_, _) returned heard { heard.outcome is :answered(_) }
  }

  // Whether its connection is new or reused, the backup is offered nobody who was refused.
  claim before Session.open(_, _, _, letter) { has_nobody_refused(letter.to, batch, failure) }
  claim before Session.begin(_, letter) { has_nobody_refused(letter.to, batch, failure) }

  // What it says to them is read as the backup's.
  claim before Session.send(_, letter) {
    letter.destination == :backup(backup) and has_nobody_refused(letter.to, batch, failure)
  }

  rest = Batch { ..batch, picks: failure.stranded().map(index => batch.picks[index]) }
  if rest.picks.is_empty() { return at_domain }

  Log.line("{batch.domain}: using the backup: {failure.why}")
  to = rest.picks.map(pick => pick.address)
  letter = Letter { ..whole, to, destination: :backup(backup) }
  match offer(rest, letter, setup).outcome {
    :answered(answers) => :answered(failure.merge(at_domain, answers))
    :unreachable(why) | :turned_away(why) => {
      Log.line("{batch.domain}: the backup failed too: {why}")
      at_domain
    }
  }
}

// Offers the letter on an idle connection to its destination, or else on a new one.
fn offer(batch: Batch, letter: Letter, setup: Config) -> Attempt {
  claim if succeeds and blocks_somebody(result.outcome) { was_heard(letter.to, result.outcome) }
  claim if succeeds and letter.destination is :backup(_) and result.outcome is :answered(_) {
    was_heard(letter.to, result.outcome)
  }

  claim if succeeds and result.outage is not none { routing.find never returned :nowhere(_) }

  // An idle connection's refusal stands, whatever becomes of a new one.
  claim if succeeds and result.outage is not none {
    every send_on_idle(_) returned tried { tried is none or tried?.outage is not none }
  }

  on_idle = send_on_idle(batch, letter)
  if on_idle is some(attempt) and attempt.outcome is :answered(_) { return attempt }
  on_new = match routing.find(letter.destination, setup) {
    :servers(servers) => send_to_first_willing(servers, batch, letter, setup.hostname)
    :nowhere(why) => Attempt { outcome: same_answer(batch, :refused(why)) }
    :unknown(why) => Attempt.unreached(why, letter.to.size)
  }

  combine_and_log(letter.destination, on_idle, on_new)
}

// Combines a try with any before it, and logs a refusal that the result leaves out.
fn combine_and_log(destination: Destination, earlier: Attempt?, take later: Attempt) -> Attempt {
  first = earlier else return later
  log_passed_over(destination, first.passed_over(later))
  first.combined_with(later)
}

// A server may close an idle connection at any time, so that's not held against it. A refusal is.
fn send_on_idle(batch: Batch, letter: Letter) -> Attempt? {
  claim if succeeds and result is some(attempt) and attempt.outcome is :answered(_) {
    was_heard(letter.to, attempt.outcome)
  }

  while Pool.borrow(letter.destination) is some(idle) {
    var reused = take idle
    reused.begin(letter)
    attempt = send(edit reused, batch, letter)
    if attempt.outcome is :answered(_) {
      pool.keep(letter.destination, reused)
      return attempt
    }

    if reused.dialogue.has_refused_reset() { return attempt }
  }

  none
}

fn send_to_first_willing(
  servers: [Server],
  batch: Batch,
  letter: Letter,
  hostname: Hostname,
) -> Attempt {
  claim if succeeds and result.outcome is :answered(_) { was_heard(letter.to, result.outcome) }

  // It's only an outage if it was one at every server that was tried.
  claim if succeeds and result.outage is not none {
    every send_to(_) returned tried { tried.outage is not none }
  }

  var trouble: Attempt? = none
  for server in servers {
    invariant if trouble is none or trouble?.outage is not none {
      every send_to(_) returned tried { tried.outage is not none }
    }

    attempt = combine_and_log(letter.destination, trouble, send_to(server, batch, letter, hostname))
    if attempt.outcome is :answered(_) { return attempt }
    trouble = attempt
  }

  trouble else panic("a route has at least one server")
}

// Uses TLS if the server offers it, and goes without if that turns out to be broken.
fn send_to(
  server: Server,
  batch: Batch,
  letter: Letter,
  hostname: Hostname,
  start_tls: smtp.StartTls = :if_offered,
) -> Attempt {
  claim if succeeds and result.outcome is :answered(_) { was_heard(letter.to, result.outcome) }
  claim before Session.open(_, _, _, opened) { opened.to == letter.to }
  claim before Session.send(_, sent) {
    sent.to == letter.to and sent.destination == letter.destination
  }

  claim Session.begin never called
  claim if succeeds and result.outcome is :turned_away(_) { result.outage is none }
  claim if succeeds {
    every send_to(_) returned again { again == result }
  }

  var fresh = Session.open(server, hostname, start_tls, letter) catch e {
    return Attempt.unreached(e.why, letter.to.size)
  }

  attempt = send(edit fresh, batch, letter)
  if fresh.dialogue.has_failed_at_tls() {
    log_passed_over(letter.destination, attempt.outcome)
    fresh.quit()
    return send_to(server, batch, letter, hostname, :never)
  }

  pool.keep(letter.destination, fresh)
  attempt
}

fn send(edit begun: Session, batch: Batch, letter: Letter) -> Attempt {
  // The message is only completed once the ledger has been told who is about to get it.
  claim before smtp.Client.end_data(_, _) { Office.hand_over(batch) returned _ }
  claim if succeeds and result.outage is not none { smtp.Client.end_data never called }

  begun.send(letter, taken => Office.hand_over(batch, taken))
}

spec fn blocks_somebody(outcome: Outcome) -> Bool {
  outcome is :answered(answers) and any each in answers { each is :no_such_person(_) }
}

// Whether these are the answers that a session for these addresses ended with.
spec fn was_heard(to: [Address], outcome: Outcome) -> Bool {
  outcome is :answered(answers)
    and answers.size == to.size
    and any Session.send(_, letter) returned heard { letter.to == to and heard.outcome == outcome }
}

// Whether a session gave this answer for the address of this pick.
spec fn was_said_to(batch: Batch, index: Int, said: Answer) -> Bool {
  any Session.send(_, letter) returned Attempt { outcome: :answered(heard), .. } {
    any at, to in letter.to {
      batch.picks.get(index)?.address == to and heard.get(at) == said
    }
  }
}

// Whether each address is one of the batch's that the domain neither refused nor deferred.
spec fn has_nobody_refused(addresses: [Address], batch: Batch, failure: Outage) -> Bool {
  every to in addresses {
    any index, own in failure.replies {
      batch.picks.get(index)?.address == to and not outage.is_refusal(own)
    }
  }
}

fn same_answer(batch: Batch, answer: Answer) -> Outcome {
  :answered(List.filled(batch.picks.size, answer))
}

fn log_outcome(batch: Batch, outcome: Outcome) {
  match outcome {
    :answered(answers) => for index, pick in batch.picks {
      Log.line("{batch.id} {pick.address}: {describe(answers[index]) else continue}")
    }
    :unreachable(why) | :turned_away(why) => Log.line("{batch.domain}: unavailable: {why}")
  }
}

// Quotes a refusal that isn't going to be the batch's outcome.
fn log_passed_over(destination: Destination, outcome: Outcome) {
  if outcome is :turned_away(why) { Log.line("{destination.label()}: turned away: {why}") }
}

fn describe(answer: Answer) -> LogLine? {
  match answer {
    :accepted => "accepted"
    :try_later(why) | :not_ready(why) | :not_relayed(why) => "deferred: {why}"
    :not_tried | :split(_) => none
    :no_such_person(why) => "refused and blocked: {why}"
    :refused(why) => "refused: {why}"
    :unconfirmed(why) => "unconfirmed: {why}"
  }
}
