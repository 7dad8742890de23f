// The terms that the dispatcher's claims are written in. None of this runs.
part of dispatcher

pub spec fn Dispatcher.recipient(self, id: Text, position: Size) -> Recipient? {
  recipient_in(@ledger, id, position)
}

pub spec fn recipient_in(saved: Ledger, id: Text, position: Size) -> Recipient? {
  message = try saved.mails.get(id)
  message.recipients.get(position)
}

pub spec fn Dispatcher.is_waiting_at(self, domain: Text, id: Text, pick: Pick) -> Bool {
  @recipient(id, pick.position) is some(each)
    and each.status is :waiting(_, _)
    and each.address == pick.address
    and address.domain(each.address) == domain
}

spec fn Dispatcher.in_line(self, domain: Text, kind: Kind, slot: Slot) -> Address? {
  queue = try @lanes.get(domain)
  queue.at(kind, slot)
}

spec fn Dispatcher.busy_with(self, domain: Text, mailbox: Text) -> Delivery? {
  queue = try @lanes.get(domain)
  queue.busy.get(mailbox)
}

// Whether the recipient stands in their domain's line.
spec fn Dispatcher.is_lined_up(self, id: Text, position: Size) -> Bool {
  @recipient(id, position) is some(each)
    and each.status is :waiting(due, _)
    and @in_line(address.domain(each.address), @ledger.mails[id].kind, (due, id, position))
      is not none
}

// Whether the recipient is in a batch that has been handed out, and hasn't been settled.
pub spec fn Dispatcher.is_out(self, id: Text, position: Size) -> Bool {
  @recipient(id, position) is some(each)
    and @busy_with(address.domain(each.address), address.mailbox(each.address)) == (id, position)
}

// Whether nobody has joined or left a batch.
spec fn Dispatcher.keeps_batches(self, before: Dispatcher) -> Bool {
  every id: Text, at: Size { @is_out(id, at) == before.is_out(id, at) }
}

// Whether this recipient is out of their batch, and nobody else has joined or left one.
spec fn Dispatcher.has_only_released(self, before: Dispatcher, id: Text, position: Size) -> Bool {
  every other: Text, at: Size {
    @is_out(other, at) == (before.is_out(other, at) and not (other == id and at == position))
  }
}

// Whether nobody has joined or left a line.
spec fn Dispatcher.keeps_lines(self, before: Dispatcher) -> Bool {
  every id: Text, at: Size { @is_lined_up(id, at) == before.is_lined_up(id, at) }
}

// The same, apart from this message's first `count` recipients.
spec fn Dispatcher.keeps_lines_except(self, before: Dispatcher, id: Text, count: Int) -> Bool {
  every other: Text, at: Size {
    (other == id and at < count) or @is_lined_up(other, at) == before.is_lined_up(other, at)
  }
}

// Whether this recipient is in line, and nobody else has joined or left one.
spec fn Dispatcher.has_only_lined_up(self, before: Dispatcher, id: Text, position: Size) -> Bool {
  every other: Text, at: Size {
    @is_lined_up(other, at) == ((other == id and at == position) or before.is_lined_up(other, at))
  }
}

// Whether everyone who is in a batch has the status that they had.
spec fn Dispatcher.changes_nobody_out(self, before: Dispatcher) -> Bool {
  every id: Text, at: Size {
    not @is_out(id, at) or @recipient(id, at) == before.recipient(id, at)
  }
}

// Whether the recipient is settled, in line or in a batch. Anyone else would wait for ever.
spec fn Dispatcher.is_placed(self, id: Text, position: Size) -> Bool {
  each = @recipient(id, position) else return true
  each.status.is_settled() or @is_lined_up(id, position) or @is_out(id, position)
}

pub spec fn Dispatcher.has_lost_nobody(self) -> Bool {
  every id: Text, position: Size { @is_placed(id, position) }
}

// Whether everyone who was placed before still is.
spec fn Dispatcher.keeps_places(self, before: Dispatcher) -> Bool {
  every id: Text, position: Size {
    if before.is_placed(id, position) { @is_placed(id, position) }
  }
}

// Whether the ledger has a receipt that's due for this recipient at this domain.
pub spec fn Dispatcher.is_receipt_due(
  self,
  domain: Text,
  id: Text,
  position: Size,
  now: Moment,
) -> Bool {
  @recipient(id, position) is some(each)
    and @ledger.mails[id].kind is :receipt
    and address.domain(each.address) == domain
    and each.status is :waiting(due, _)
    and due <= now
}

// Whether the domain's line has no receipt that's due.
spec fn Dispatcher.has_no_receipt_in_line(self, domain: Text, now: Moment) -> Bool {
  every slot: Slot { @in_line(domain, :receipt, slot) is none or slot.0 > now }
}

// Whether one of the batch's first `count` picks is this mailbox, and was said not to exist.
pub spec fn is_unknown_in(mailbox: Text, batch: Batch, outcome: Outcome, count: Int) -> Bool {
  outcome is :answered(answers) and any index, pick in batch.picks {
    index < count
      and answers.get(index) is some(:no_such_person(_))
      and address.mailbox(pick.address) == mailbox
  }
}

// Whether each mailbox that's in a batch was in one before, and hasn't been blocked since.
pub spec fn Dispatcher.has_blocked_nobody_busy(self, before: Dispatcher) -> Bool {
  every domain: Text, mailbox: Text {
    if @busy_with(domain, mailbox) is not none {
      before.busy_with(domain, mailbox) is not none
        and @ledger.lists.blocked.has(mailbox) == before.ledger.lists.blocked.has(mailbox)
    }
  }
}

// A failure may only be put down to a list that has the recipient, and with its reason.
// Unsubscribing only fails a newsletter, and only for somebody who isn't blocked.
spec fn Dispatcher.agrees_with_lists(self, id: Text, position: Size, status: Status) -> Bool {
  each = @recipient(id, position) else return true
  mailbox = address.mailbox(each.address)
  match status {
    :failed(:blocked, reason) => @ledger.lists.blocked.get(mailbox) == reason
    :failed(:unsubscribed, reason) => @ledger.lists.unsubscribed.get(mailbox) == reason
      and @ledger.mails[id].kind is :newsletter
      and not @ledger.lists.blocked.has(mailbox)
    else => true
  }
}

// Whether this recipient's status is all that differs among the messages.
spec fn Dispatcher.changes_only(self, before: Dispatcher, id: Text, position: Size) -> Bool {
  before.recipient(id, position) is some(was)
    and @recipient(id, position)?.address == was.address
    and (every other: Text, at: Size {
      (other == id and at == position) or @recipient(other, at) == before.recipient(other, at)
    })
    and @keeps_messages(before)
}

// Whether each earlier message is still there, and nothing but its statuses has changed.
pub spec fn Dispatcher.keeps_messages(self, before: Dispatcher) -> Bool {
  every id, was in before.ledger.mails {
    @ledger.mails.get(id) is some(now)
      and now.kind == was.kind
      and now.sender == was.sender
      and now.is_reported == was.is_reported
      and now.recipients.map(each => each.address) == was.recipients.map(each => each.address)
  }
}

pub spec fn Dispatcher.is_handed_over(self, batch: Batch, index: Size) -> Bool {
  batch.picks.get(index) is some(pick)
    and @recipient(batch.id, pick.position)?.status is some(:handed_over)
}

// Whether all that has happened to the recipients is that some in a batch have been handed over.
pub spec fn Dispatcher.has_only_handed_over(self, before: Dispatcher) -> Bool {
  every id: Text, position: Size {
    @recipient(id, position) == before.recipient(id, position)
      or (@is_out(id, position) and @recipient(id, position)?.status is some(:handed_over))
  }
}

// Where an answer has to leave its recipient.
pub spec fn is_status_for(status: Status, answer: Answer) -> Bool {
  match answer {
    :accepted => status is :accepted
    :try_later(_) | :not_ready(_) | :not_relayed(_) | :not_tried | :split(_) =>
      status is :waiting(_, _)
    :no_such_person(why) => status == :failed(:no_such_person, why)
    :refused(why) => status == :failed(:refused, why)
    :unconfirmed(why) => status == :failed(:unconfirmed, why)
  }
}

// Whether the ledger has this pick's answer, and no batch has the pick any more.
pub spec fn Dispatcher.has_recorded(self, batch: Batch, outcome: Outcome, index: Int) -> Bool {
  pick = batch.picks.get(index) else return false
  each = @recipient(batch.id, pick.position) else return false
  not @is_out(batch.id, pick.position) and match outcome {
    :answered(answers) => answers.get(index) is some(answer) and is_status_for(each.status, answer)
    :unreachable(_) | :turned_away(_) => each.status is :waiting(_, _)
  }
}

// Whether each earlier recipient is unchanged, apart from the batch's.
pub spec fn Dispatcher.changes_only_picks(self, before: Dispatcher, batch: Batch) -> Bool {
  every id: Text, position: Size {
    @recipient(id, position) == before.recipient(id, position)
      or (id == batch.id and any pick in batch.picks { pick.position == position })
  }
}

// Whether all that has happened to the earlier recipients is that some have failed.
pub spec fn Dispatcher.has_only_given_up(self, before: Dispatcher) -> Bool {
  every id: Text, position: Size {
    if before.recipient(id, position) is some(was) {
      @recipient(id, position) is some(each) and (each == was or each.status is :failed(_, _))
    }
  }
}

// The domain's gap as it's saved, and as the status command shows it.
pub spec fn Dispatcher.gap_at(self, domain: Text) -> Gap { @ledger.gaps.get(domain) else 0 }

// When the domain's next batch may start. It's none if the domain has no lane.
pub spec fn Dispatcher.next_start(self, domain: Text) -> Moment? {
  @lanes.get(domain)?.pace.next_start
}

pub spec fn Dispatcher.batches_out(self, domain: Text) -> Size {
  @lanes.get(domain)?.in_flight else 0
}

// Whether the domain has the same gap and as many batches out, and any wait that it's owed.
pub spec fn Dispatcher.keeps_pace(self, before: Dispatcher, domain: Text) -> Bool {
  @gap_at(domain) == before.gap_at(domain)
    and @batches_out(domain) == before.batches_out(domain)
    and if @gap_at(domain) > 0 and before.next_start(domain) is some(time) {
      @next_start(domain) == time
    }
}

pub spec fn Dispatcher.keeps_paces(self, before: Dispatcher) -> Bool {
  every domain: Text { @keeps_pace(before, domain) }
}

// Whether a batch of this size has started at `now`, in its turn, and has put off the next one.
pub spec fn Dispatcher.has_started(
  self,
  before: Dispatcher,
  domain: Text,
  size: Size,
  now: Moment,
) -> Bool {
  gap = before.gap_at(domain)
  (if gap > 0 and before.next_start(domain) is some(time) { now >= time })
    and @next_start(domain) == now + pace.time_for(size, gap)
    and 1 <= size <= pace.max_batch_size
    and @gap_at(domain) == gap
    and @batches_out(domain) == before.batches_out(domain) + 1
    and @batches_out(domain) <= (if gap > 0 { 1 } else { 3 })
    and every other: Text { other == domain or @keeps_pace(before, other) }
}

// Whether the batch's domain has learned from it, with no wait cut short and no other affected.
pub spec fn Dispatcher.has_finished(
  self,
  before: Dispatcher,
  batch: Batch,
  outcome: Outcome,
) -> Bool {
  (was, gap) = (before.gap_at(batch.domain), @gap_at(batch.domain))
  pace.is_gap_after(outcome, batch.gap, was, gap)
    and (if was > 0 and gap > 0 and before.next_start(batch.domain) is some(owed) {
      @next_start(batch.domain) is some(time) and time >= owed
    })
    and @batches_out(batch.domain) == before.batches_out(batch.domain) - 1
    and every other: Text { other == batch.domain or @keeps_pace(before, other) }
}
