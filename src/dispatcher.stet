// The queue: who is waiting for which message, and in which domain's line. It does no I/O, and is
// told the time. dispatcher_batches.stet takes recipients out of the lines and records their
// answers.
//
// The ledger is the only state that's saved. The rest is rebuilt from it.
part dispatcher_batches, dispatcher_terms

import bytes
import sorted { SortedSet }
import ./address { Address }
import ./agenda { Agenda }
import ./answer { Answer }
import ./envelope { Envelope, Kind }
import ./lane { Delivery, Group, Lane, Pick }
import ./ledger { Entry, Ledger }
import ./line { Slot }
import ./lists { Change }
import ./mail { Mail, Recipient, Status }
import ./outcome { Outcome }
import ./pace { Gap, Pace }
import ./retry

pub type Dispatcher {
  pub readonly ledger: Ledger,
  pub readonly unsaved: List<u8> = [],     // the ledger's latest entries, encoded
  pub readonly newsletters_out: Size = 0,  // batches, over all domains
  lanes: Map<Text, Lane> = Map(),
  agenda: Agenda = Agenda.new(),
  deadlines: SortedSet<(Moment, Text)> = SortedSet.new(),  // when to give up on each message
  settled: Set<Text> = Set(),  // the messages that `take_settled` hasn't returned yet
}
  // Whoever stands in a line is waiting for that message, and isn't being sent it already.
  claim every domain: Text, kind: Kind, slot: Slot {
    if @in_line(domain, kind, slot) is some(to) {
      @recipient(slot.1, slot.2) is some(each)
        and each.address == to
        and each.status is :waiting(due, _)
        and due == slot.0
        and @ledger.mails[slot.1].kind == kind
        and address.domain(to) == domain
        and not @is_out(slot.1, slot.2)
    }
  }
  // A mailbox is only busy with a message that it's still owed.
  claim every domain: Text, mailbox: Text {
    if @busy_with(domain, mailbox) is some((id, position)) {
      @recipient(id, position) is some(each)
        and not each.status.is_settled()
        and address.mailbox(each.address) == mailbox
        and address.domain(each.address) == domain
    }
  }
  // Everyone who is owed a message is in line for it, or is being sent it.
  claim every pub method {
    if (old self).has_lost_nobody() { @has_lost_nobody() }
  }
  // Only an answer or a command changes the lists.
  claim every method except [settle, apply_answer, change_lists] {
    identical(@ledger.lists, old @ledger.lists)
  }
  claim every method except [change_lists] {
    @ledger.lists.has_only_blocked(old @ledger.lists)
      and @ledger.last_change == old @ledger.last_change
  }
  // Only a batch's own handover and answer can mark somebody as accepted, or as due for a retry.
  claim every pub method except [hand_over, settle, remove] { @has_only_given_up(old self) }
  // Each lane goes at the pace that's saved, and only its own batches change that.
  claim every domain, queue in @lanes { queue.pace.gap == @gap_at(domain) }
  claim every method except [next_batch, start_group, settle, finish_batch] {
    @keeps_paces(old self)
  }
  // Newsletters never have more than 80 batches out. Each counts until it's settled.
  claim @newsletters_out <= 80
  claim every method except [next_batch, settle] { @newsletters_out == old @newsletters_out }
  // A message is only marked as reported along with the queueing of its report.
  claim every method except [admit_report, mark_reported, remove] { @keeps_messages(old self) }

pub fn Dispatcher.resume(take saved: Ledger, now: Moment) -> Dispatcher {
  claim result.has_lost_nobody()
  claim identical(result.ledger.lists, saved.lists)
  claim every domain: Text { result.gap_at(domain) == (saved.gaps.get(domain) else 0) }

  // Nobody is retried who was handed the message, and the rest are as they were or have failed.
  claim every id: Text, position: Size {
    if recipient_in(saved, id, position) is some(was) {
      result.recipient(id, position) is some(each)
        and (each.status is :failed(_, _) or (each == was and was.status is not :handed_over))
    }
  }

  var dispatcher = Dispatcher { ledger: saved }
  spec at_first = dispatcher
  ids = dispatcher.ledger.mails.keys()
  for done, id in ids {
    invariant dispatcher.has_only_given_up(at_first) and dispatcher.keeps_paces(at_first)
    invariant every other: Text, position: Size {
      not dispatcher.is_out(other, position)
        and (ids[..done].has(other) or not dispatcher.is_lined_up(other, position))
    }

    invariant every other: Text, position: Size {
      ids[done..].has(other) or dispatcher.is_placed(other, position)
    }

    dispatcher.line_up(id, now)
  }

  dispatcher
}

pub fn Dispatcher.mark_saved(edit self) { @unsaved = [] }

fn record(edit saved: Ledger, edit unsaved: List<u8>, take entry: Entry) {
  claim unsaved == old unsaved + bytes.encode(entry)

  bytes.encode_to(entry, edit unsaved)
  if not saved.apply(entry) { panic("the dispatcher broke a rule of the ledger") }
}

fn Dispatcher.set_status(edit self, id: Str, position: Size, take status: Status) {
  proved require not @is_lined_up(id, position)
  proved require not (status.is_settled() and @is_out(id, position))
  proved require @agrees_with_lists(id, position, status)
  claim identical(@lanes, old @lanes)
  claim @changes_only(old self, id, position) and @recipient(id, position)?.status == status

  record(edit @ledger, edit @unsaved, :updated(id, position, status))
  @note_progress(id)
}

fn Dispatcher.note_progress(edit self, id: Str) {
  message = @ledger.mails[id]
  if message.is_settled() {
    _ = @deadlines.remove((retry.deadline(message.queued_at), id))
    @settled.add(id)
  }
}

// Those who are in line stay there, and fail at their turn if a list rules them out then.
pub fn Dispatcher.change_lists(edit self, take change: Change) {
  claim @ledger.lists.has_applied(old @ledger.lists, change, change.mailboxes.size)
  claim old @ledger.last_change < change.number == @ledger.last_change
  claim identical(@ledger.mails, old @ledger.mails) and identical(@lanes, old @lanes)

  record(edit @ledger, edit @unsaved, :changed(change))
}

// Does nothing if it already has a message with this id.
pub fn Dispatcher.admit(edit self, id: Str, envelope: Envelope, now: Moment) {
  claim @ledger.mails.get(id) is some(message)
    and ((old @ledger).mails.has(id) or message.is_for(envelope))

  if @ledger.mails.has(id) { return }
  record(edit @ledger, edit @unsaved, :queued(id, Mail.new(envelope, now)))
  @line_up(id, now)
}

// Puts each recipient who still needs the message in their domain's lane.
fn Dispatcher.line_up(edit self, id: Str, now: Moment) {
  proved require every position: Size {
    not @is_lined_up(id, position) and not @is_out(id, position)
  }

  claim @keeps_batches(old self)
  claim @keeps_lines_except(old self, id, @ledger.mails[id].recipients.size)
  claim @keeps_places(old self) and every position: Size { @is_placed(id, position) }
  claim @has_only_given_up(old self)

  kind = @ledger.mails[id].kind
  var domains = Set<Text>()
  for position in 0..@ledger.mails[id].recipients.size {
    invariant @has_only_given_up(old self) and @keeps_paces(old self) and @keeps_messages(old self)
    invariant @keeps_batches(old self) and @keeps_lines_except(old self, id, position)
    invariant @keeps_places(old self) and every at in 0..position { @is_placed(id, at) }
    invariant identical(@ledger.lists, old @ledger.lists)

    recipient = copy @ledger.mails[id].recipients[position]
    match recipient.status {
      :waiting(_, _) if @ledger.lists.rules_out(kind, address.mailbox(recipient.address)) =>
        @fail_ruled_out(id, position)
      :waiting(_, _) => {
        domain = address.domain(recipient.address)
        @put_in_lane(domain, id, position, now)
        domains.add(domain)
      }
      // The last run ended while it was waiting for the answer, so they may well have the message.
      :handed_over => {
        @set_status(id, position, :failed(:unconfirmed, "the relay stopped before the answer came"))
      }
      :accepted | :failed(_, _) => {}
    }
  }

  for domain in domains {
    invariant @has_only_given_up(old self) and @keeps_paces(old self) and @keeps_messages(old self)
    invariant @keeps_places(old self) and every at: Size { @is_placed(id, at) }

    @reschedule(domain, now)
  }

  @note_progress(id)
}

fn Dispatcher.put_in_lane(edit self, domain: Str, id: Str, position: Size, now: Moment) {
  proved require @recipient(id, position) is some(each) and address.domain(each.address) == domain
  proved require not @is_out(id, position)
  claim identical(@ledger, old @ledger) and @recipient(id, position)?.status is some(:waiting(_, _))
  claim every other: Text, mailbox: Text {
    @busy_with(other, mailbox) == (old self).busy_with(other, mailbox)
  }

  claim @keeps_batches(old self) and @has_only_lined_up(old self, id, position)

  message = @ledger.mails[id]
  recipient = message.recipients[position]
  :waiting(due, _) = recipient.status else panic("only a waiting recipient is put in a lane")

  gap = @ledger.gaps.get(domain) else 0
  edit queue = @lanes.get_or_insert_by(domain, () => Lane.new(Pace.new(gap, now)))
  queue.add(message.kind, (due, id, position), recipient.address)

  // This is set each time, since it may have passed while the recipient was being sent to.
  _ = @deadlines.add((retry.deadline(message.queued_at), id))
}

fn Dispatcher.fail_ruled_out(edit self, id: Str, position: Size) {
  proved require not @is_lined_up(id, position) and not @is_out(id, position)
  claim identical(@lanes, old @lanes) and @keeps_places(old self) and @is_placed(id, position)
  claim @changes_only(old self, id, position)
    and @recipient(id, position)?.status is some(:failed(_, _))
  claim @keeps_batches(old self) and @keeps_lines(old self)

  message = @ledger.mails[id]
  failure = @ledger.lists.failure(message.kind, message.recipients[position].address)
  @set_status(id, position, failure else panic("a list rules the address out"))
}

// This has to follow every change to a lane.
fn Dispatcher.reschedule(edit self, domain: Str, now: Moment) {
  claim identical(@ledger, old @ledger)
  claim @keeps_batches(old self) and @keeps_lines(old self)
  claim if @batches_out(domain) > 0 { identical(@lanes, old @lanes) }
  claim every other: Text, kind: Kind, slot: Slot {
    @in_line(other, kind, slot) == (old self).in_line(other, kind, slot)
  }

  edit queue = @lanes[domain]
  for kind in Kind.all { @agenda.set(domain, kind, queue.next_turn(kind, now), now) }
  if not queue.is_empty() { return }

  // A slowed domain keeps its empty lane, so that its next message waits for its turn too.
  if queue.pace.gap > 0 { queue.pace.forget_batch_limit() } else { _ = @lanes.swap_remove(domain) }
}

// Gives up on the waiting recipients of each message that has been queued for too long.
pub fn Dispatcher.expire(edit self, now: Moment) {
  while @deadlines.first() is some((deadline, _)) and deadline <= now {
    (_, id) = @deadlines.pop_first() else panic("there's a first deadline")
    for position in 0..@ledger.mails[id].recipients.size { @expire_recipient(id, position, now) }
  }
}

fn Dispatcher.expire_recipient(edit self, id: Str, position: Size, now: Moment) {
  claim @keeps_places(old self) and @has_only_given_up(old self)

  message = @ledger.mails[id]
  :waiting(due, last_answer) = message.recipients[position].status else return
  domain = address.domain(message.recipients[position].address)
  edit queue = @lanes[domain]
  if not queue.remove(message.kind, (due, id, position)) { return }  // It's being sent right now.

  why = queue.trouble else if last_answer.is_empty() { "its turn never came" } else { last_answer }
  failure = @ledger.lists.failure(message.kind, message.recipients[position].address)
  prove every other: Text, at: Size {
    (other == id and at == position) or @is_placed(other, at) == (old self).is_placed(other, at)
  }

  @set_status(id, position, failure else :failed(:expired, why))
  @reschedule(domain, now)
}

// Returns the messages whose last recipient has been settled since the previous call.
pub fn Dispatcher.take_settled(edit self) -> List<Text> { replace(edit @settled, Set()).keys() }

pub fn Dispatcher.remove(edit self, id: Str) { record(edit @ledger, edit @unsaved, :removed(id)) }

// Queues a report and notes that its message has one. They're saved together, so there's only one.
pub fn Dispatcher.admit_report(edit self, about: Str, id: Str, envelope: Envelope, now: Moment) {
  claim (old @ledger).mails.get(about) is some(was) and was.is_settled() and not was.is_reported
  claim @ledger.mails.get(about)?.is_reported == true
  claim @ledger.mails.get(id) is some(report)
    and ((old @ledger).mails.has(id) or report.is_for(envelope))

  @mark_reported(about)
  @admit(id, envelope, now)
}

fn Dispatcher.mark_reported(edit self, id: Str) {
  claim (old @ledger).mails.get(id) is some(was) and was.is_settled() and not was.is_reported
  claim @ledger.mails.get(id)?.is_reported == true
  claim every other: Text { @ledger.mails.has(other) == (old @ledger).mails.has(other) }
  claim @keeps_places(old self) and @has_only_given_up(old self)

  record(edit @ledger, edit @unsaved, :reported(id))
}
