// Decides what to send, and what each answer leads to. It does no I/O, and is told the time.
//
// The ledger is the only state that's saved. The rest is rebuilt from it.
import bytes
import sorted { SortedSet }
import ./address { Address }
import ./agenda { Agenda }
import ./answer { Answer }
import ./envelope { Envelope }
import ./lane { Lane, Pick }
import ./ledger { Entry, Ledger }
import ./mail { Mail, Status }
import ./pace { Gap, Pace }

const min_retry_delay = 1m
const max_retry_delay = 1h
const lifetime = 120h  // RFC 5321, 4.5.4.1, asks for four or five days.

// One message, for some of its recipients at one domain.
pub data Batch { domain: Text, id: Text, sender: Address?, picks: List<Pick>, gap: Gap }

pub type Outcome =
  | answered(List<Answer>)  // one for each pick
  | unreachable(why: Text)  // No server was offered the message.
  | turned_away(why: Text)  // The same, but because one refused the connection.

pub type Dispatcher {
  pub readonly ledger: Ledger,
  pub readonly unsaved: List<u8> = [],  // the ledger's latest entries, encoded
  lanes: Map<Text, Lane> = Map(),
  agenda: Agenda = Agenda.new(),
  deadlines: SortedSet<(Moment, Text)> = SortedSet.new(),  // when to give up on each message
  settled: Set<Text> = Set(),  // the messages that `take_settled` hasn't returned yet
}

pub fn Dispatcher.resume(take saved: Ledger, now: Moment) -> Dispatcher {
  var dispatcher = Dispatcher { ledger: saved }
  for id in dispatcher.ledger.mails.keys() { dispatcher.line_up(id, now) }
  dispatcher
}

pub fn Dispatcher.mark_saved(edit self) { @unsaved = [] }

fn Dispatcher.record(edit self, take entry: Entry) {
  bytes.encode_to(entry, edit @unsaved)
  if not @ledger.apply(entry) { panic("the dispatcher broke a rule of the ledger") }
}

fn Dispatcher.set_status(edit self, id: Str, position: Size, take status: Status) {
  @record(:updated(id, position, status))
  @note_progress(id)
}

fn Dispatcher.note_progress(edit self, id: Str) {
  message = @ledger.mails[id]
  if message.is_settled() {
    _ = @deadlines.remove((message.queued_at + lifetime, id))
    @settled.add(id)
  }
}

// Does nothing if it already has a message with this id.
pub fn Dispatcher.admit(edit self, id: Str, envelope: Envelope, now: Moment) {
  if @ledger.mails.has(id) { return }
  @record(:queued(id, Mail.new(envelope, now)))
  @line_up(id, now)
}

// Puts each recipient who still needs the message in their domain's lane.
fn Dispatcher.line_up(edit self, id: Str, now: Moment) {
  var domains = Set<Text>()
  for position in 0..@ledger.mails[id].recipients.size {
    recipient = copy @ledger.mails[id].recipients[position]
    pick = Pick { position, address: recipient.address }
    match recipient.status {
      :waiting(_, _) if @ledger.block_on(pick.address) is not none => @fail_blocked(id, pick)
      :waiting(_, _) => {
        domain = address.domain(pick.address)
        @put_in_lane(domain, id, pick, now)
        domains.add(domain)
      }
      // The last run ended while it was waiting for the answer, so they may well have the message.
      :handed_over => {
        @set_status(id, position, :failed(:unconfirmed, "the relay stopped before the answer came"))
      }
      :accepted | :failed(_, _) => {}
    }
  }

  for domain in domains { @reschedule(domain, now) }
  @note_progress(id)
}

fn Dispatcher.put_in_lane(edit self, domain: Str, id: Str, pick: Pick, now: Moment) {
  message = @ledger.mails[id]
  :waiting(due, _) = message.recipients[pick.position].status else {
    panic("only a waiting recipient is put in a lane")
  }

  gap = @ledger.gaps.get(domain) else 0
  edit queue = @lanes.get_or_insert_by(domain, () => Lane.new(Pace.new(gap, now)))
  queue.add(message.kind, (due, id, pick.position), pick.address)

  // This is set each time, since it may have passed while the recipient was being sent to.
  _ = @deadlines.add((message.queued_at + lifetime, id))
}

fn Dispatcher.fail_blocked(edit self, id: Str, pick: Pick) {
  refusal = @ledger.block_on(pick.address) else panic("the address is blocked")
  @set_status(id, pick.position, :failed(:blocked, refusal))
}

// This has to follow every change to a lane.
fn Dispatcher.reschedule(edit self, domain: Str, now: Moment) {
  queue = @lanes[domain]
  @agenda.set(domain, queue.next_turn(now), now)

  // A slowed domain keeps its empty lane, so that its next message waits for its turn too.
  if queue.is_empty() and queue.pace.gap == 0 { _ = @lanes.swap_remove(domain) }
}

// When `next_batch` may next have something, if nothing else happens first.
pub fn Dispatcher.next_time(self) -> Moment? { @agenda.next_time() }

// Every batch has to be passed to `settle` afterward.
pub fn Dispatcher.next_batch(edit self, now: Moment) -> Batch? {
  claim if result is some(batch) {
    every pick in batch.picks { not @ledger.blocked.has(address.mailbox(pick.address)) }
  }

  while @agenda.pop_due(now) is some(domain) {
    gap = @lanes[domain].pace.gap
    started = @lanes[domain].start(now, @ledger.blocked)
    @reschedule(domain, now)

    group = started else continue
    for pick in group.blocked { @fail_blocked(group.id, pick) }
    if group.picks.is_empty() { continue }

    message = @ledger.mails[group.id]
    if not group.picks.all(pick => message.is_waiting(pick.position, pick.address)) {
      panic("only a waiting recipient is sent to")
    }

    return Batch { domain, id: group.id, sender: message.sender, picks: group.picks, gap }
  }

  none
}

// Notes who is about to be given the whole message. Once that's saved, a restart won't retry them.
pub fn Dispatcher.hand_over(edit self, id: Str, positions: [Size]) {
  for position in positions { @set_status(id, position, :handed_over) }
}

pub fn Dispatcher.settle(edit self, batch: Batch, outcome: Outcome, now: Moment) {
  match outcome {
    :answered(answers) => for index, pick in batch.picks {
      @apply_answer(batch, pick, answers[index], now)
    }
    :unreachable(_) | :turned_away(_) => for pick in batch.picks {
      @put_in_lane(batch.domain, batch.id, pick, now)
    }
  }

  edit queue = @lanes[batch.domain]
  queue.finish(batch.picks)
  queue.trouble = if outcome is :unreachable(why) | :turned_away(why) { why } else { none }
  learn(edit queue.pace, batch.gap, outcome, now)
  gap = queue.pace.gap
  if gap != (@ledger.gaps.get(batch.domain) else 0) { @record(:paced(batch.domain, gap)) }
  @reschedule(batch.domain, now)
}

fn Dispatcher.apply_answer(edit self, batch: Batch, pick: Pick, answer: Answer, now: Moment) {
  (id, position) = (batch.id, pick.position)
  match answer {
    :accepted => @set_status(id, position, :accepted)
    :try_later(why) | :not_ready(why) => {
      // Waiting for as long as the message has already waited doubles the delay each time.
      age = now - @ledger.mails[id].queued_at
      @set_status(
        id,
        position,
        :waiting(now + min(max(age, min_retry_delay), max_retry_delay), why),
      )
    }
    :not_tried => {}
    :no_such_person(why) => {
      @record(:blocked(address.mailbox(pick.address), why))
      @set_status(id, position, :failed(:no_such_person, why))
    }
    :refused(why) => @set_status(id, position, :failed(:refused, why))
    :unconfirmed(why) => @set_status(id, position, :failed(:unconfirmed, why))
  }

  if answer.is_retried() { @put_in_lane(batch.domain, id, pick, now) }
}

fn learn(edit speed: Pace, sent_at: Gap, outcome: Outcome, now: Moment) {
  claim if outcome is :answered(answers) and answers.any(each => each is :try_later(_)) {
    speed.gap > sent_at or speed.gap == pace.max_gap
  }

  claim if outcome is :answered(answers) and answers.any(each => each is :not_ready(_)) {
    speed.gap > 0
  }

  // Neither a permanent refusal nor a batch that's split slows the domain.
  claim if outcome is :answered(answers)
      and answers.all(each => each is not :try_later(_) | :not_ready(_)) {
    speed.gap <= old speed.gap
  }

  match outcome {
    :answered(answers) => {
      speed.note_reached()
      if answers.any(each => each is :try_later(_)) {
        speed.slow_down(sent_at, now)
      } else {
        speed.speed_up(sent_at, answers.count(each => each is :accepted))
        if answers.any(each => each is :not_ready(_)) { speed.ease_off() }
      }
    }
    :unreachable(_) => speed.note_unreachable(now)
    :turned_away(_) => {
      speed.slow_down(sent_at, now)
      speed.note_unreachable(now)
    }
  }
}

// Gives up on the waiting recipients of each message that has been queued for too long.
pub fn Dispatcher.expire(edit self, now: Moment) {
  while @deadlines.first() is some((deadline, _)) and deadline <= now {
    (_, id) = @deadlines.pop_first() else panic("there's a first deadline")
    for position in 0..@ledger.mails[id].recipients.size { @expire_recipient(id, position, now) }
  }
}

fn Dispatcher.expire_recipient(edit self, id: Str, position: Size, now: Moment) {
  message = @ledger.mails[id]
  :waiting(due, last_answer) = message.recipients[position].status else return
  domain = address.domain(message.recipients[position].address)
  edit queue = @lanes[domain]
  if not queue.remove(message.kind, (due, id, position)) { return }  // It's being sent right now.

  why = queue.trouble else if last_answer.is_empty() { "its turn never came" } else { last_answer }
  @set_status(id, position, :failed(:expired, why))
  @reschedule(domain, now)
}

// Returns the messages whose last recipient has been settled since the previous call.
pub fn Dispatcher.take_settled(edit self) -> List<Text> { replace(edit @settled, Set()).keys() }

pub fn Dispatcher.remove(edit self, id: Str) { @record(:removed(id)) }

// Queues a report and notes that its message has one. They're saved together, so there's only one.
pub fn Dispatcher.admit_report(edit self, about: Str, id: Str, envelope: Envelope, now: Moment) {
  @record(:reported(about))
  @admit(id, envelope, now)
}
