// One queued message, and where each of its recipients stands.
import bytes { Bytes }
import ./address { Address }
import ./envelope { Envelope, Kind }

pub type Status =
  | waiting(due: Moment, last_answer: Text)
  | handed_over  // A server has the whole message, or is about to, and hasn't answered yet.
  | accepted
  | failed(Failure, detail: Text)

pub type Failure = no_such_person | refused | blocked | expired | unconfirmed | unsubscribed

pub fn Status.is_settled(self) -> Bool { self is :accepted | :failed(_, _) }

pub data Recipient { address: Address, status: Status }

pub type Mail {
  pub readonly sender: Address?,
  pub readonly kind: Kind,
  pub readonly queued_at: Moment,
  pub readonly recipients: List<Recipient>,
  pub readonly is_reported: Bool = false,
  unsettled: Size,
}
  claim @unsettled == @recipients.count(each => not each.status.is_settled())

pub Mail is Bytes

pub fn Mail.new(envelope: Envelope, now: Moment) -> Mail {
  claim result.is_for(envelope) and not result.is_reported
  claim every each in result.recipients { each.status == :waiting(now, "") }

  recipients = address.without_repeats(envelope.recipients)
    .map(to => { Recipient { address: to, status: :waiting(now, "") } })

  Mail {
    sender: envelope.sender,
    kind: envelope.kind,
    queued_at: now,
    unsettled: recipients.size,
    recipients,
  }
}

// Whether it has the envelope's sender and kind, and each of its mailboxes once.
pub spec fn Mail.is_for(self, envelope: Envelope) -> Bool {
  @sender == envelope.sender
    and @kind == envelope.kind
    and address.lists_each_once(@recipients.map(each => each.address), envelope.recipients)
}

// Returns false, and changes nothing, if there's no such recipient or they're already settled.
pub fn Mail.set_status(edit self, position: Size, status: Status) -> Bool {
  claim result
    == (position < old @recipients.size and not (old @recipients)[position].status.is_settled())
  claim if result { @recipients[position].status == status } else { self == old self }
  claim @follows(old self)

  if position >= @recipients.size or @recipients[position].status.is_settled() { return false }
  @recipients[position].status = status
  if status.is_settled() { @unsettled -= 1 }
  true
}

// Nobody is added to a message or dropped from it, and an acceptance or a failure is final.
pub spec fn Mail.follows(self, earlier: Mail) -> Bool {
  @recipients.size == earlier.recipients.size
    and (@is_reported or not earlier.is_reported)
    and every position, was in earlier.recipients {
      @recipients[position].address == was.address
        and (was.status is :waiting(_, _) | :handed_over or @recipients[position] == was)
    }
}

pub fn Mail.is_settled(self) -> Bool {
  claim result == every each in @recipients { each.status is :accepted | :failed(_, _) }

  @unsettled == 0
}

pub fn Mail.has_failures(self) -> Bool { @recipients.any(each => each.status is :failed(_, _)) }

// The report waits until every recipient is settled, so that one report covers them all.
pub fn Mail.is_report_due(self) -> Bool {
  claim result
    == (not @is_reported
      and @sender is not none
      and (every each in @recipients { each.status is :accepted | :failed(_, _) })
      and any each in @recipients { each.status is not :accepted })

  @is_settled() and not @is_reported and @sender is not none and @has_failures()
}

// Returns false if no report is due.
pub fn Mail.mark_reported(edit self) -> Bool {
  claim @follows(old self)
  claim result == (old self).is_report_due()
  claim if result { @is_reported and not old @is_reported and @is_settled() }

  if not @is_report_due() { return false }
  @is_reported = true
  true
}
