// The terms that the dispatcher's claims are written in. None of this runs.
part of dispatcher

pub spec fn Dispatcher.recipient(self, id: Text, position: Size) -> Recipient? {
  message = try @ledger.mails.get(id)
  message.recipients.get(position)
}

pub spec fn Dispatcher.is_waiting_at(self, domain: Text, id: Text, pick: Pick) -> Bool {
  @recipient(id, pick.position) is some(each)
    and each.status is :waiting(_, _)
    and each.address == pick.address
    and address.domain(each.address) == domain
}

spec fn Dispatcher.in_line(self, domain: Text, kind: Kind, slot: Slot) -> Address? {
  queue = try @lanes.get(domain)
  queue.at(kind, slot)
}

spec fn Dispatcher.busy_with(self, domain: Text, mailbox: Text) -> Delivery? {
  queue = try @lanes.get(domain)
  queue.busy.get(mailbox)
}

// Whether the recipient stands in their domain's line.
spec fn Dispatcher.is_lined_up(self, id: Text, position: Size) -> Bool {
  @recipient(id, position) is some(each)
    and each.status is :waiting(due, _)
    and @in_line(address.domain(each.address), @ledger.mails[id].kind, (due, id, position))
      is not none
}

// Whether the recipient is in a batch that has been handed out, and hasn't been settled.
pub spec fn Dispatcher.is_out(self, id: Text, position: Size) -> Bool {
  @recipient(id, position) is some(each)
    and @busy_with(address.domain(each.address), address.mailbox(each.address)) == (id, position)
}

// Whether the recipient is settled, in line or in a batch. Anyone else would wait for ever.
spec fn Dispatcher.is_placed(self, id: Text, position: Size) -> Bool {
  each = @recipient(id, position) else return true
  each.status.is_settled() or @is_lined_up(id, position) or @is_out(id, position)
}

pub spec fn Dispatcher.has_lost_nobody(self) -> Bool {
  every id: Text, position: Size { @is_placed(id, position) }
}

// Whether everyone who was placed before still is.
spec fn Dispatcher.keeps_places(self, before: Dispatcher) -> Bool {
  every id: Text, position: Size {
    if before.is_placed(id, position) { @is_placed(id, position) }
  }
}

// Whether the ledger has a receipt that's due for this recipient at this domain.
pub spec fn Dispatcher.is_receipt_due(
  self,
  domain: Text,
  id: Text,
  position: Size,
  now: Moment,
) -> Bool {
  @recipient(id, position) is some(each)
    and @ledger.mails[id].kind is :receipt
    and address.domain(each.address) == domain
    and each.status is :waiting(due, _)
    and due <= now
}

// Whether the domain's line has no receipt that's due.
spec fn Dispatcher.has_no_receipt_in_line(self, domain: Text, now: Moment) -> Bool {
  every slot: Slot { @in_line(domain, :receipt, slot) is none or slot.0 > now }
}

// Whether one of the batch's first `count` picks is this mailbox, and was said not to exist.
pub spec fn is_unknown_in(mailbox: Text, batch: Batch, outcome: Outcome, count: Int) -> Bool {
  outcome is :answered(answers) and any index, pick in batch.picks {
    index < count
      and answers.get(index) is some(:no_such_person(_))
      and address.mailbox(pick.address) == mailbox
  }
}

// Whether this recipient's status is all that differs among the messages.
spec fn Dispatcher.changes_only(self, before: Dispatcher, id: Text, position: Size) -> Bool {
  before.recipient(id, position) is some(was)
    and @recipient(id, position)?.address == was.address
    and (every other: Text, at: Size {
      (other == id and at == position) or @recipient(other, at) == before.recipient(other, at)
    })
    and every other, message in before.ledger.mails {
      @ledger.mails.get(other) is some(now)
        and now.kind == message.kind
        and now.recipients.size == message.recipients.size
    }
}
