// Decides what to send, and what each answer leads to. It does no I/O, and is told the time.
//
// The ledger is the only state that's saved. The rest is rebuilt from it.
part dispatcher_terms

import bytes
import sorted { SortedSet }
import ./address { Address }
import ./agenda { Agenda }
import ./answer { Answer }
import ./envelope { Envelope, Kind }
import ./lane { Delivery, Group, Lane, Pick }
import ./ledger { Entry, Ledger }
import ./line { Slot }
import ./lists { Change }
import ./mail { Mail, Recipient, Status }
import ./outcome { Outcome }
import ./pace { Gap, Pace }
import ./retry

// How many batches may be newsletters. The rest of the worker's couriers are kept for receipts.
const max_newsletters_out = 80

// One message, for some of its recipients at one domain.
pub data Batch { domain: Text, id: Text, kind: Kind, sender: Address?, picks: List<Pick>, gap: Gap }

pub type Dispatcher {
  pub readonly ledger: Ledger,
  pub readonly unsaved: List<u8> = [],     // the ledger's latest entries, encoded
  pub readonly newsletters_out: Size = 0,  // batches, over all domains
  lanes: Map<Text, Lane> = Map(),
  agenda: Agenda = Agenda.new(),
  deadlines: SortedSet<(Moment, Text)> = SortedSet.new(),  // when to give up on each message
  settled: Set<Text> = Set(),  // the messages that `take_settled` hasn't returned yet
}
  // Whoever stands in a line is waiting for that message, and isn't being sent it already.
  claim every domain: Text, kind: Kind, slot: Slot {
    if @in_line(domain, kind, slot) is some(to) {
      @recipient(slot.1, slot.2) is some(each)
        and each.address == to
        and each.status is :waiting(due, _)
        and due == slot.0
        and @ledger.mails[slot.1].kind == kind
        and address.domain(to) == domain
        and not @is_out(slot.1, slot.2)
    }
  }
  // A mailbox is only busy with a message that it's still owed.
  claim every domain: Text, mailbox: Text {
    if @busy_with(domain, mailbox) is some((id, position)) {
      @recipient(id, position) is some(each)
        and not each.status.is_settled()
        and address.mailbox(each.address) == mailbox
        and address.domain(each.address) == domain
    }
  }
  // Everyone who is owed a message is in line for it, or is being sent it.
  claim every pub method {
    if (old self).has_lost_nobody() { @has_lost_nobody() }
  }
  // Only an answer or a command changes the lists.
  claim every method except [settle, apply_answer, change_lists] {
    identical(@ledger.lists, old @ledger.lists)
  }
  claim every method except [change_lists] {
    @ledger.lists.has_only_blocked(old @ledger.lists)
      and @ledger.last_change == old @ledger.last_change
  }
  // Only a batch's own handover and answer can mark somebody as accepted, or as due for a retry.
  claim every pub method except [hand_over, settle, remove] { @has_only_given_up(old self) }
  // Each lane goes at the pace that's saved, and only its own batches change that.
  claim every domain, queue in @lanes { queue.pace.gap == @gap_at(domain) }
  claim every method except [next_batch, start_group, settle, finish_batch] {
    @keeps_paces(old self)
  }
  // Newsletters never have more than 80 batches out. Each counts until it's settled.
  claim @newsletters_out <= 80
  claim every method except [next_batch, settle] { @newsletters_out == old @newsletters_out }
  // A message is only marked as reported along with the queueing of its report.
  claim every method except [admit_report, mark_reported, remove] { @keeps_messages(old self) }

pub fn Dispatcher.resume(take saved: Ledger, now: Moment) -> Dispatcher {
  claim result.has_lost_nobody()
  claim identical(result.ledger.lists, saved.lists)
  claim every domain: Text { result.gap_at(domain) == (saved.gaps.get(domain) else 0) }

  // Nobody is retried who was handed the message, and the rest are as they were or have failed.
  claim every id: Text, position: Size {
    if recipient_in(saved, id, position) is some(was) {
      result.recipient(id, position) is some(each)
        and (each.status is :failed(_, _) or (each == was and was.status is not :handed_over))
    }
  }

  var dispatcher = Dispatcher { ledger: saved }
  spec at_first = dispatcher
  ids = dispatcher.ledger.mails.keys()
  for done, id in ids {
    invariant dispatcher.has_only_given_up(at_first) and dispatcher.keeps_paces(at_first)
    invariant every other: Text, position: Size {
      not dispatcher.is_out(other, position)
        and (ids[..done].has(other) or not dispatcher.is_lined_up(other, position))
    }

    invariant every other: Text, position: Size {
      ids[done..].has(other) or dispatcher.is_placed(other, position)
    }

    dispatcher.line_up(id, now)
  }

  dispatcher
}

pub fn Dispatcher.mark_saved(edit self) { @unsaved = [] }

fn record(edit saved: Ledger, edit unsaved: List<u8>, take entry: Entry) {
  claim unsaved == old unsaved + bytes.encode(entry)

  bytes.encode_to(entry, edit unsaved)
  if not saved.apply(entry) { panic("the dispatcher broke a rule of the ledger") }
}

fn Dispatcher.set_status(edit self, id: Str, position: Size, take status: Status) {
  proved require not @is_lined_up(id, position)
  proved require not (status.is_settled() and @is_out(id, position))
  proved require @agrees_with_lists(id, position, status)
  claim identical(@lanes, old @lanes)
  claim @changes_only(old self, id, position) and @recipient(id, position)?.status == status

  record(edit @ledger, edit @unsaved, :updated(id, position, status))
  @note_progress(id)
}

fn Dispatcher.note_progress(edit self, id: Str) {
  message = @ledger.mails[id]
  if message.is_settled() {
    _ = @deadlines.remove((retry.deadline(message.queued_at), id))
    @settled.add(id)
  }
}

// Those who are in line stay there, and fail at their turn if a list rules them out then.
pub fn Dispatcher.change_lists(edit self, take change: Change) {
  claim @ledger.lists.has_applied(old @ledger.lists, change, change.mailboxes.size)
  claim old @ledger.last_change < change.number == @ledger.last_change
  claim identical(@ledger.mails, old @ledger.mails) and identical(@lanes, old @lanes)

  record(edit @ledger, edit @unsaved, :changed(change))
}

// Does nothing if it already has a message with this id.
pub fn Dispatcher.admit(edit self, id: Str, envelope: Envelope, now: Moment) {
  claim @ledger.mails.get(id) is some(message)
    and ((old @ledger).mails.has(id) or message.is_for(envelope))

  if @ledger.mails.has(id) { return }
  record(edit @ledger, edit @unsaved, :queued(id, Mail.new(envelope, now)))
  @line_up(id, now)
}

// Puts each recipient who still needs the message in their domain's lane.
fn Dispatcher.line_up(edit self, id: Str, now: Moment) {
  proved require every position: Size {
    not @is_lined_up(id, position) and not @is_out(id, position)
  }

  claim @keeps_batches(old self)
  claim @keeps_lines_except(old self, id, @ledger.mails[id].recipients.size)
  claim @keeps_places(old self) and every position: Size { @is_placed(id, position) }
  claim @has_only_given_up(old self)

  kind = @ledger.mails[id].kind
  var domains = Set<Text>()
  for position in 0..@ledger.mails[id].recipients.size {
    invariant @has_only_given_up(old self) and @keeps_paces(old self) and @keeps_messages(old self)
    invariant @keeps_batches(old self) and @keeps_lines_except(old self, id, position)
    invariant @keeps_places(old self) and every at in 0..position { @is_placed(id, at) }
    invariant identical(@ledger.lists, old @ledger.lists)

    recipient = copy @ledger.mails[id].recipients[position]
    match recipient.status {
      :waiting(_, _) if @ledger.lists.rules_out(kind, address.mailbox(recipient.address)) =>
        @fail_ruled_out(id, position)
      :waiting(_, _) => {
        domain = address.domain(recipient.address)
        @put_in_lane(domain, id, position, now)
        domains.add(domain)
      }
      // The last run ended while it was waiting for the answer, so they may well have the message.
      :handed_over => {
        @set_status(id, position, :failed(:unconfirmed, "the relay stopped before the answer came"))
      }
      :accepted | :failed(_, _) => {}
    }
  }

  for domain in domains {
    invariant @has_only_given_up(old self) and @keeps_paces(old self) and @keeps_messages(old self)
    invariant @keeps_places(old self) and every at: Size { @is_placed(id, at) }

    @reschedule(domain, now)
  }

  @note_progress(id)
}

fn Dispatcher.put_in_lane(edit self, domain: Str, id: Str, position: Size, now: Moment) {
  proved require @recipient(id, position) is some(each) and address.domain(each.address) == domain
  proved require not @is_out(id, position)
  claim identical(@ledger, old @ledger) and @recipient(id, position)?.status is some(:waiting(_, _))
  claim every other: Text, mailbox: Text {
    @busy_with(other, mailbox) == (old self).busy_with(other, mailbox)
  }

  claim @keeps_batches(old self) and @has_only_lined_up(old self, id, position)

  message = @ledger.mails[id]
  recipient = message.recipients[position]
  :waiting(due, _) = recipient.status else panic("only a waiting recipient is put in a lane")

  gap = @ledger.gaps.get(domain) else 0
  edit queue = @lanes.get_or_insert_by(domain, () => Lane.new(Pace.new(gap, now)))
  queue.add(message.kind, (due, id, position), recipient.address)

  // This is set each time, since it may have passed while the recipient was being sent to.
  _ = @deadlines.add((retry.deadline(message.queued_at), id))
}

fn Dispatcher.fail_ruled_out(edit self, id: Str, position: Size) {
  proved require not @is_lined_up(id, position) and not @is_out(id, position)
  claim identical(@lanes, old @lanes) and @keeps_places(old self) and @is_placed(id, position)
  claim @changes_only(old self, id, position)
    and @recipient(id, position)?.status is some(:failed(_, _))
  claim @keeps_batches(old self) and @keeps_lines(old self)

  message = @ledger.mails[id]
  failure = @ledger.lists.failure(message.kind, message.recipients[position].address)
  @set_status(id, position, failure else panic("a list rules the address out"))
}

// This has to follow every change to a lane.
fn Dispatcher.reschedule(edit self, domain: Str, now: Moment) {
  claim identical(@ledger, old @ledger)
  claim @keeps_batches(old self) and @keeps_lines(old self)
  claim if @batches_out(domain) > 0 { identical(@lanes, old @lanes) }
  claim every other: Text, kind: Kind, slot: Slot {
    @in_line(other, kind, slot) == (old self).in_line(other, kind, slot)
  }

  edit queue = @lanes[domain]
  for kind in Kind.all { @agenda.set(domain, kind, queue.next_turn(kind, now), now) }
  if not queue.is_empty() { return }

  // A slowed domain keeps its empty lane, so that its next message waits for its turn too.
  if queue.pace.gap > 0 { queue.pace.forget_batch_limit() } else { _ = @lanes.swap_remove(domain) }
}

// The kinds of mail that may start another batch, in the order that they get their turns.
fn Dispatcher.kinds_with_room(self) -> List<Kind> {
  if @newsletters_out < max_newsletters_out { [:receipt, :newsletter] } else { [:receipt] }
}

// When `next_batch` may next have something, if nothing else happens first.
pub fn Dispatcher.next_time(self) -> Moment? { @agenda.next_time(@kinds_with_room()) }

// Every batch has to be passed to `settle` afterward.
pub fn Dispatcher.next_batch(edit self, now: Moment) -> Batch? {
  proved require @has_lost_nobody()
  claim if result is some(batch) {
    every pick in batch.picks { not @ledger.lists.blocked.has(address.mailbox(pick.address)) }
  }

  claim if result is some(batch) and @ledger.mails[batch.id].kind is :newsletter {
    every pick in batch.picks {
      not @ledger.lists.unsubscribed.has(address.mailbox(pick.address))
    }
  }

  // Everyone in the batch is at its domain, is waiting for the message, and is in no other batch.
  claim if result is some(batch) {
    every pick in batch.picks {
      @is_waiting_at(batch.domain, batch.id, pick)
        and @is_out(batch.id, pick.position)
        and not (old self).is_out(batch.id, pick.position)
    }
  }

  // A newsletter only starts if each receipt that's due at its domain is already on its way.
  claim if result is some(batch) and @ledger.mails[batch.id].kind is :newsletter {
    every id: Text, position: Size {
      if @is_receipt_due(batch.domain, id, position, now) { @is_out(id, position) }
    }
  }

  claim if result is some(batch) {
    not batch.picks.is_empty() and batch.sender == @ledger.mails[batch.id].sender
  }

  claim if result is some(batch) { batch.kind == @ledger.mails[batch.id].kind }
  claim @newsletters_out == old @newsletters_out + (if result?.kind == :newsletter { 1 } else { 0 })

  claim if result is some(batch) {
    @has_started(old self, batch.domain, batch.picks.size, now)
      and batch.gap == @gap_at(batch.domain)
  } else {
    @keeps_paces(old self)
  }

  while @agenda.pop_due(@kinds_with_room(), now) is some((domain, kind)) {
    invariant @keeps_paces(old self) and @keeps_messages(old self)
    invariant @keeps_batches(old self)
    invariant @keeps_places(old self) and @has_only_given_up(old self)

    gap = @lanes[domain].pace.gap
    started = @start_group(domain, kind, now)
    @reschedule(domain, now)

    group = started else continue
    @fail_all_ruled_out(group)
    if group.picks.is_empty() { continue }

    if kind is :newsletter { @newsletters_out += 1 }
    sender = @ledger.mails[group.id].sender

    // So a receipt that's due, and isn't in line, has to be in a batch.
    prove @has_lost_nobody()
    return Batch { domain, id: group.id, kind, sender, picks: group.picks, gap }
  }

  none
}

fn Dispatcher.start_group(edit self, domain: Str, wanted: Kind, now: Moment) -> Group? {
  claim identical(@ledger, old @ledger)
  claim if result is some(group) { group.kind == wanted }
  claim if result is some(group) {
    every pick in group.picks {
      @is_waiting_at(domain, group.id, pick)
        and @is_out(group.id, pick.position)
        and not (old self).is_out(group.id, pick.position)
        and not @ledger.lists.rules_out(wanted, address.mailbox(pick.address))
    }
  }

  claim if result is some(group) {
    every pick in group.ruled_out {
      not @is_lined_up(group.id, pick.position) and not @is_out(group.id, pick.position)
    }
  }

  claim (result is some(group) and not group.picks.is_empty()) or @keeps_batches(old self)

  claim every id: Text, at: Size {
    if (old self).is_placed(id, at) and not @is_placed(id, at) {
      result is some(group)
        and id == group.id
        and any pick in group.ruled_out { pick.position == at }
    }
  }

  claim if result is some(group) and not group.picks.is_empty() {
    @ledger.mails.get(group.id)?.kind == group.kind
      and (group.kind is :receipt or @has_no_receipt_in_line(domain, now))
  }

  claim if result is some(group) and not group.picks.is_empty() {
    @has_started(old self, domain, group.picks.size, now)
  } else {
    @keeps_paces(old self)
  }

  group = try @lanes[domain].start(wanted, now, @ledger.lists)
  spec after = @lanes[domain]
  prove every pick in group.picks {
    (old self).in_line(domain, group.kind, (pick.due, group.id, pick.position)) == pick.address
  }

  prove every pick in group.ruled_out {
    (old self).in_line(domain, group.kind, (pick.due, group.id, pick.position)) == pick.address
  }

  prove every kind: Kind, slot: Slot {
    if after.at(kind, slot) is some(to) { (old self).in_line(domain, kind, slot) == to }
  }

  prove every kind: Kind, slot: Slot {
    if after.at(kind, slot) is some(to) { after.busy.get(address.mailbox(to)) != (slot.1, slot.2) }
  }

  prove every pick in group.ruled_out {
    (old self).recipient(group.id, pick.position) is some(each)
      and each.address == pick.address
      and each.status is :waiting(due, _)
      and due == pick.due
      and @ledger.mails[group.id].kind == group.kind
      and address.domain(pick.address) == domain
  }

  group
}

fn Dispatcher.fail_all_ruled_out(edit self, group: Group) {
  proved require every pick in group.ruled_out {
    not @is_lined_up(group.id, pick.position) and not @is_out(group.id, pick.position)
  }

  claim identical(@lanes, old @lanes) and @has_only_given_up(old self)
  claim @keeps_batches(old self) and @keeps_lines(old self) and @changes_nobody_out(old self)
  claim @keeps_places(old self)
    and every pick in group.ruled_out { @is_placed(group.id, pick.position) }

  for pick in group.ruled_out {
    invariant @keeps_batches(old self) and @keeps_lines(old self) and @changes_nobody_out(old self)

    @fail_ruled_out(group.id, pick.position)
  }
}

// Notes who is about to be given the whole message. Once that's saved, a restart won't retry them.
pub fn Dispatcher.hand_over(edit self, batch: Batch, indexes: [Size]) {
  claim every index in indexes { @is_handed_over(batch, index) }
  claim @has_only_handed_over(old self)

  for done, index in indexes {
    invariant @keeps_paces(old self) and @keeps_messages(old self)
    invariant @keeps_places(old self)
      and every each in indexes[..done] { @is_handed_over(batch, each) }
    invariant @has_only_handed_over(old self)

    pick = batch.picks[index]
    if not @lanes[batch.domain].is_sending(batch.id, pick) {
      panic("only a recipient who is being sent to is handed the message")
    }

    @set_status(batch.id, pick.position, :handed_over)
  }
}

pub fn Dispatcher.settle(edit self, batch: Batch, outcome: Outcome, now: Moment) {
  // It blocks each address that was answered with "no such person", and no other.
  claim every mailbox: Text {
    @ledger.lists.blocked.has(mailbox)
      == ((old @ledger).lists.blocked.has(mailbox)
        or is_unknown_in(mailbox, batch, outcome, batch.picks.size))
  }

  // Nobody who is still in a batch is blocked by this one.
  claim @has_blocked_nobody_busy(old self)

  // Each recipient gets their own answer, and nobody else is affected.
  claim every index in 0..batch.picks.size { @has_recorded(batch, outcome, index) }
  claim @changes_only_picks(old self, batch)

  claim @has_finished(old self, batch, outcome)
  claim @newsletters_out == old @newsletters_out - (if batch.kind is :newsletter { 1 } else { 0 })

  for index, pick in batch.picks {
    invariant @keeps_paces(old self) and @keeps_messages(old self)
    invariant @has_blocked_nobody_busy(old self)
    invariant every done in 0..index { @has_recorded(batch, outcome, done) }

    @apply_answer(batch, pick, outcome.answer_to(index), now)
  }

  @finish_batch(batch, outcome, now)
  if batch.kind is :newsletter { @newsletters_out -= 1 }
}

// Frees the batch's connection, and learns from how the batch went.
fn Dispatcher.finish_batch(edit self, batch: Batch, outcome: Outcome, now: Moment) {
  claim @has_finished(old self, batch, outcome)
  claim identical(@ledger.mails, old @ledger.mails) and @keeps_places(old self)
  claim @keeps_batches(old self)

  edit queue = @lanes[batch.domain]
  queue.finish()
  queue.trouble = if outcome is :unreachable(why) | :turned_away(why) { why } else { none }
  queue.pace.learn(batch.gap, outcome, now)
  gap = queue.pace.gap
  if gap != (@ledger.gaps.get(batch.domain) else 0) {
    record(edit @ledger, edit @unsaved, :paced(batch.domain, gap))
  }

  @reschedule(batch.domain, now)
}

fn Dispatcher.apply_answer(edit self, batch: Batch, pick: Pick, answer: Answer, now: Moment) {
  claim @keeps_places(old self) and @changes_only(old self, batch.id, pick.position)
  claim @recipient(batch.id, pick.position) is some(each) and is_status_for(each.status, answer)
  claim (old self).is_out(batch.id, pick.position) and @has_blocked_nobody_busy(old self)
  claim @has_only_released(old self, batch.id, pick.position)
  claim every mailbox: Text {
    @ledger.lists.blocked.has(mailbox)
      == ((old @ledger).lists.blocked.has(mailbox)
        or (answer is :no_such_person(_) and mailbox == address.mailbox(pick.address)))
  }

  (id, position) = (batch.id, pick.position)
  @release(batch.domain, id, pick)
  if answer is :no_such_person(why) {
    record(edit @ledger, edit @unsaved, :blocked(address.mailbox(pick.address), why))
  }

  if status_after(answer, pick, @ledger.mails[id].queued_at, now) is some(status) {
    @set_status(id, position, status)
  }

  if answer.is_retried() { @put_in_lane(batch.domain, id, position, now) }
}

// Returns none if the recipient's status stays as it is.
fn status_after(answer: Answer, pick: Pick, queued_at: Moment, now: Moment) -> Status? {
  claim if result is some(status) { is_status_for(status, answer) } else { answer is :not_tried }

  match answer {
    :accepted => :accepted
    :try_later(why) | :not_ready(why) | :not_relayed(why) =>
      :waiting(retry.next_try(queued_at, now), why)
    :not_tried => none
    // They keep their place in line. This also undoes a handover, since the message was refused.
    :split(why) => :waiting(pick.due, why)
    :no_such_person(why) => :failed(:no_such_person, why)
    :refused(why) => :failed(:refused, why)
    :unconfirmed(why) => :failed(:unconfirmed, why)
  }
}

fn Dispatcher.release(edit self, domain: Str, id: Str, pick: Pick) {
  claim identical(@ledger, old @ledger)
  claim (old self).is_out(id, pick.position) and not @is_lined_up(id, pick.position)
  claim @recipient(id, pick.position) is some(each)
    and address.domain(each.address) == domain
    and address.mailbox(each.address) == address.mailbox(pick.address)
  claim @keeps_lines(old self) and @has_only_released(old self, id, pick.position)
  claim every other: Text { @busy_with(other, address.mailbox(pick.address)) is none }
  claim @has_blocked_nobody_busy(old self)

  @lanes[domain].release(id, pick)
  prove every other: Text {
    (old self).busy_with(other, address.mailbox(pick.address)) is none or other == domain
  } by {
    if (old self).busy_with(other, address.mailbox(pick.address)) is some((its_id, at)) {
      address.mailbox_has_one_domain(
        @ledger.mails[its_id].recipients[at].address,
        @ledger.mails[id].recipients[pick.position].address,
      )
    }
  }
}

// Gives up on the waiting recipients of each message that has been queued for too long.
pub fn Dispatcher.expire(edit self, now: Moment) {
  while @deadlines.first() is some((deadline, _)) and deadline <= now {
    (_, id) = @deadlines.pop_first() else panic("there's a first deadline")
    for position in 0..@ledger.mails[id].recipients.size { @expire_recipient(id, position, now) }
  }
}

fn Dispatcher.expire_recipient(edit self, id: Str, position: Size, now: Moment) {
  claim @keeps_places(old self) and @has_only_given_up(old self)

  message = @ledger.mails[id]
  :waiting(due, last_answer) = message.recipients[position].status else return
  domain = address.domain(message.recipients[position].address)
  edit queue = @lanes[domain]
  if not queue.remove(message.kind, (due, id, position)) { return }  // It's being sent right now.

  why = queue.trouble else if last_answer.is_empty() { "its turn never came" } else { last_answer }
  failure = @ledger.lists.failure(message.kind, message.recipients[position].address)
  prove every other: Text, at: Size {
    (other == id and at == position) or @is_placed(other, at) == (old self).is_placed(other, at)
  }

  @set_status(id, position, failure else :failed(:expired, why))
  @reschedule(domain, now)
}

// Returns the messages whose last recipient has been settled since the previous call.
pub fn Dispatcher.take_settled(edit self) -> List<Text> { replace(edit @settled, Set()).keys() }

pub fn Dispatcher.remove(edit self, id: Str) { record(edit @ledger, edit @unsaved, :removed(id)) }

// Queues a report and notes that its message has one. They're saved together, so there's only one.
pub fn Dispatcher.admit_report(edit self, about: Str, id: Str, envelope: Envelope, now: Moment) {
  claim (old @ledger).mails.get(about) is some(was) and was.is_settled() and not was.is_reported
  claim @ledger.mails.get(about)?.is_reported == true
  claim @ledger.mails.get(id) is some(report)
    and ((old @ledger).mails.has(id) or report.is_for(envelope))

  @mark_reported(about)
  @admit(id, envelope, now)
}

fn Dispatcher.mark_reported(edit self, id: Str) {
  claim (old @ledger).mails.get(id) is some(was) and was.is_settled() and not was.is_reported
  claim @ledger.mails.get(id)?.is_reported == true
  claim every other: Text { @ledger.mails.has(other) == (old @ledger).mails.has(other) }
  claim @keeps_places(old self) and @has_only_given_up(old self)

  record(edit @ledger, edit @unsaved, :reported(id))
}
