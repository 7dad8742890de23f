// The life of a batch: it's handed out, the message is handed over, and its answers are recorded.
part of dispatcher

// How many batches may be newsletters. The rest of the worker's couriers are kept for receipts.
const max_newsletters_out = 80

// One message, for some of its recipients at one domain.
pub data Batch { domain: Text, id: Text, kind: Kind, sender: Address?, picks: List<Pick>, gap: Gap }

// The kinds of mail that may start another batch, in the order that they get their turns.
fn Dispatcher.kinds_with_room(self) -> List<Kind> {
  if @newsletters_out < max_newsletters_out { [:receipt, :newsletter] } else { [:receipt] }
}

// When `next_batch` may next have something, if nothing else happens first.
pub fn Dispatcher.next_time(self) -> Moment? { @agenda.next_time(@kinds_with_room()) }

// Every batch has to be passed to `settle` afterward.
pub fn Dispatcher.next_batch(edit self, now: Moment) -> Batch? {
  proved require @has_lost_nobody()
  claim if result is some(batch) {
    every pick in batch.picks { not @ledger.lists.blocked.has(address.mailbox(pick.address)) }
  }

  claim if result is some(batch) and @ledger.mails[batch.id].kind is :newsletter {
    every pick in batch.picks {
      not @ledger.lists.unsubscribed.has(address.mailbox(pick.address))
    }
  }

  // Everyone in the batch is at its domain, is waiting for the message, and is in no other batch.
  claim if result is some(batch) {
    every pick in batch.picks {
      @is_waiting_at(batch.domain, batch.id, pick)
        and @is_out(batch.id, pick.position)
        and not (old self).is_out(batch.id, pick.position)
    }
  }

  // A newsletter only starts if each receipt that's due at its domain is already on its way.
  claim if result is some(batch) and @ledger.mails[batch.id].kind is :newsletter {
    every id: Text, position: Size {
      if @is_receipt_due(batch.domain, id, position, now) { @is_out(id, position) }
    }
  }

  claim if result is some(batch) {
    not batch.picks.is_empty() and batch.sender == @ledger.mails[batch.id].sender
  }

  claim if result is some(batch) { batch.kind == @ledger.mails[batch.id].kind }
  claim @newsletters_out == old @newsletters_out + (if result?.kind == :newsletter { 1 } else { 0 })

  claim if result is some(batch) {
    @has_started(old self, batch.domain, batch.picks.size, now)
      and batch.gap == @gap_at(batch.domain)
  } else {
    @keeps_paces(old self)
  }

  while @agenda.pop_due(@kinds_with_room(), now) is some((domain, kind)) {
    invariant @keeps_paces(old self) and @keeps_messages(old self)
    invariant @keeps_batches(old self)
    invariant @keeps_places(old self) and @has_only_given_up(old self)

    gap = @lanes[domain].pace.gap
    started = @start_group(domain, kind, now)
    @reschedule(domain, now)

    group = started else continue
    @fail_all_ruled_out(group)
    if group.picks.is_empty() { continue }

    if kind is :newsletter { @newsletters_out += 1 }
    sender = @ledger.mails[group.id].sender

    // So a receipt that's due, and isn't in line, has to be in a batch.
    prove @has_lost_nobody()
    return Batch { domain, id: group.id, kind, sender, picks: group.picks, gap }
  }

  none
}

fn Dispatcher.start_group(edit self, domain: Str, wanted: Kind, now: Moment) -> Group? {
  claim identical(@ledger, old @ledger)
  claim if result is some(group) { group.kind == wanted }
  claim if result is some(group) {
    every pick in group.picks {
      @is_waiting_at(domain, group.id, pick)
        and @is_out(group.id, pick.position)
        and not (old self).is_out(group.id, pick.position)
        and not @ledger.lists.rules_out(wanted, address.mailbox(pick.address))
    }
  }

  claim if result is some(group) {
    every pick in group.ruled_out {
      not @is_lined_up(group.id, pick.position) and not @is_out(group.id, pick.position)
    }
  }

  claim (result is some(group) and not group.picks.is_empty()) or @keeps_batches(old self)

  claim every id: Text, at: Size {
    if (old self).is_placed(id, at) and not @is_placed(id, at) {
      result is some(group)
        and id == group.id
        and any pick in group.ruled_out { pick.position == at }
    }
  }

  claim if result is some(group) and not group.picks.is_empty() {
    @ledger.mails.get(group.id)?.kind == group.kind
      and (group.kind is :receipt or @has_no_receipt_in_line(domain, now))
  }

  claim if result is some(group) and not group.picks.is_empty() {
    @has_started(old self, domain, group.picks.size, now)
  } else {
    @keeps_paces(old self)
  }

  group = try @lanes[domain].start(wanted, now, @ledger.lists)
  spec after = @lanes[domain]
  prove every pick in group.picks {
    (old self).in_line(domain, group.kind, (pick.due, group.id, pick.position)) == pick.address
  }

  prove every pick in group.ruled_out {
    (old self).in_line(domain, group.kind, (pick.due, group.id, pick.position)) == pick.address
  }

  prove every kind: Kind, slot: Slot {
    if after.at(kind, slot) is some(to) { (old self).in_line(domain, kind, slot) == to }
  }

  prove every kind: Kind, slot: Slot {
    if after.at(kind, slot) is some(to) { after.busy.get(address.mailbox(to)) != (slot.1, slot.2) }
  }

  prove every pick in group.ruled_out {
    (old self).recipient(group.id, pick.position) is some(each)
      and each.address == pick.address
      and each.status is :waiting(due, _)
      and due == pick.due
      and @ledger.mails[group.id].kind == group.kind
      and address.domain(pick.address) == domain
  }

  group
}

fn Dispatcher.fail_all_ruled_out(edit self, group: Group) {
  proved require every pick in group.ruled_out {
    not @is_lined_up(group.id, pick.position) and not @is_out(group.id, pick.position)
  }

  claim identical(@lanes, old @lanes) and @has_only_given_up(old self)
  claim @keeps_batches(old self) and @keeps_lines(old self) and @changes_nobody_out(old self)
  claim @keeps_places(old self)
    and every pick in group.ruled_out { @is_placed(group.id, pick.position) }

  for pick in group.ruled_out { @fail_ruled_out(group.id, pick.position) }
}

// Notes who is about to be given the whole message. Once that's saved, a restart won't retry them.
pub fn Dispatcher.hand_over(edit self, batch: Batch, indexes: [Size]) {
  claim every index in indexes { @is_handed_over(batch, index) }
  claim @has_only_handed_over(old self)

  for done, index in indexes {
    invariant @keeps_paces(old self) and @keeps_messages(old self)
    invariant @keeps_places(old self)
      and every each in indexes[..done] { @is_handed_over(batch, each) }
    invariant @has_only_handed_over(old self)

    pick = batch.picks[index]
    if not @lanes[batch.domain].is_sending(batch.id, pick) {
      panic("only a recipient who is being sent to is handed the message")
    }

    @set_status(batch.id, pick.position, :handed_over)
  }
}

pub fn Dispatcher.settle(edit self, batch: Batch, outcome: Outcome, now: Moment) {
  // It blocks each address that was answered with "no such person", and no other.
  claim every mailbox: Text {
    @ledger.lists.blocked.has(mailbox)
      == ((old @ledger).lists.blocked.has(mailbox)
        or is_unknown_in(mailbox, batch, outcome, batch.picks.size))
  }

  // Nobody who is still in a batch is blocked by this one.
  claim @has_blocked_nobody_busy(old self)

  // Each recipient gets their own answer, and nobody else is affected.
  claim every index in 0..batch.picks.size { @has_recorded(batch, outcome, index) }
  claim @changes_only_picks(old self, batch)

  claim @has_finished(old self, batch, outcome)
  claim @newsletters_out == old @newsletters_out - (if batch.kind is :newsletter { 1 } else { 0 })

  for index, pick in batch.picks {
    invariant @keeps_paces(old self) and @keeps_messages(old self)

    // Each answer frees its own mailbox before it can block it.
    invariant @has_blocked_nobody_busy(old self)
    invariant every done in 0..index { @has_recorded(batch, outcome, done) }

    @apply_answer(batch, pick, outcome.answer_to(index), now)
  }

  @finish_batch(batch, outcome, now)
  if batch.kind is :newsletter { @newsletters_out -= 1 }
}

// Frees the batch's connection, and learns from how the batch went.
fn Dispatcher.finish_batch(edit self, batch: Batch, outcome: Outcome, now: Moment) {
  claim @has_finished(old self, batch, outcome)
  claim identical(@ledger.mails, old @ledger.mails) and @keeps_places(old self)
  claim @keeps_batches(old self)

  edit queue = @lanes[batch.domain]
  queue.finish()
  queue.trouble = if outcome is :unreachable(why) | :turned_away(why) { why } else { none }
  queue.pace.learn(batch.gap, outcome, now)
  gap = queue.pace.gap
  if gap != (@ledger.gaps.get(batch.domain) else 0) {
    record(edit @ledger, edit @unsaved, :paced(batch.domain, gap))
  }

  @reschedule(batch.domain, now)
}

fn Dispatcher.apply_answer(edit self, batch: Batch, pick: Pick, answer: Answer, now: Moment) {
  claim @keeps_places(old self) and @changes_only(old self, batch.id, pick.position)
  claim @recipient(batch.id, pick.position) is some(each) and is_status_for(each.status, answer)
  claim (old self).is_out(batch.id, pick.position) and @has_blocked_nobody_busy(old self)
  claim @has_only_released(old self, batch.id, pick.position)
  claim every mailbox: Text {
    @ledger.lists.blocked.has(mailbox)
      == ((old @ledger).lists.blocked.has(mailbox)
        or (answer is :no_such_person(_) and mailbox == address.mailbox(pick.address)))
  }

  (id, position) = (batch.id, pick.position)
  @release(batch.domain, id, pick)
  if answer is :no_such_person(why) {
    record(edit @ledger, edit @unsaved, :blocked(address.mailbox(pick.address), why))
  }

  if status_after(answer, pick, @ledger.mails[id].queued_at, now) is some(status) {
    @set_status(id, position, status)
  }

  if answer.is_retried() { @put_in_lane(batch.domain, id, position, now) }
}

// Returns none if the recipient's status stays as it is.
fn status_after(answer: Answer, pick: Pick, queued_at: Moment, now: Moment) -> Status? {
  claim if result is some(status) { is_status_for(status, answer) } else { answer is :not_tried }

  match answer {
    :accepted => :accepted
    :try_later(why) | :not_ready(why) | :not_relayed(why) =>
      :waiting(retry.next_try(queued_at, now), why)
    :not_tried => none
    // They keep their place in line. This also undoes a handover, since the message was refused.
    :split(why) => :waiting(pick.due, why)
    :no_such_person(why) => :failed(:no_such_person, why)
    :refused(why) => :failed(:refused, why)
    :unconfirmed(why) => :failed(:unconfirmed, why)
  }
}

fn Dispatcher.release(edit self, domain: Str, id: Str, pick: Pick) {
  claim identical(@ledger, old @ledger)
  claim (old self).is_out(id, pick.position) and not @is_lined_up(id, pick.position)
  claim @recipient(id, pick.position) is some(each)
    and address.domain(each.address) == domain
    and address.mailbox(each.address) == address.mailbox(pick.address)
  claim @keeps_lines(old self) and @has_only_released(old self, id, pick.position)
  claim every other: Text { @busy_with(other, address.mailbox(pick.address)) is none }
  claim @has_blocked_nobody_busy(old self)

  @lanes[domain].release(id, pick)
  prove every other: Text {
    (old self).busy_with(other, address.mailbox(pick.address)) is none or other == domain
  } by {
    if (old self).busy_with(other, address.mailbox(pick.address)) is some((its_id, at)) {
      address.mailbox_has_one_domain(
        @ledger.mails[its_id].recipients[at].address,
        @ledger.mails[id].recipients[pick.position].address,
      )
    }
  }
}
