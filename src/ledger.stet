// All that the relay has to remember. It changes only by entries, which can be saved and replayed.
import bytes { Bytes }
import ./lists { Change, Lists }
import ./mail { Mail, Status }
import ./pace { Gap }

pub type Ledger {
  pub readonly mails: Map<Text, Mail> = Map(),  // by id
  pub readonly gaps: Map<Text, Gap> = Map(),    // the pace of each domain that's been slowed
  pub readonly lists: Lists = Lists.new(),
  pub readonly last_change: Size = 0,  // the number of the latest change that the lists have
}
  // A change that has been applied never looks new again.
  claim every method { @last_change >= old @last_change }
  // What's settled stays settled, and a message is only forgotten once it's accounted for.
  claim every method {
    every id, was in old @mails {
      if @mails.get(id) is some(now) { now.follows(was) } else { is_accounted_for(was) }
    }
  }

// Each recipient has accepted the message, or has failed and the sender's report has been queued.
spec fn is_accounted_for(message: Mail) -> Bool {
  every each in message.recipients {
    each.status is :accepted
      or (each.status is :failed(_, _) and (message.is_reported or message.sender is none))
  }
}

pub type Entry =
  | queued(id: Text, Mail)
  | updated(id: Text, position: Size, Status)
  // A server's "no such person". After compaction it also stands for a block that was made by hand.
  | blocked(mailbox: Text, reason: Text)
  | paced(domain: Text, Gap)
  | reported(id: Text)
  | removed(id: Text)
  | changed(Change)
  // In a journal that has been compacted, `blocked` and these two stand for the earlier changes.
  | unsubscribed(mailbox: Text, reason: Text)
  | caught_up(last_change: Size)

pub Entry is Bytes { is_saved = true }

pub fn Ledger.new() -> Ledger { Ledger {} }

// Returns false, and changes nothing, if the entry would break a rule.
pub fn Ledger.apply(edit self, take entry: Entry) -> Bool {
  // An address stays blocked, unless a command changes that.
  claim entry is :changed(_) or every mailbox: Text {
    @lists.blocked.has(mailbox)
      == ((old @lists).blocked.has(mailbox) or (entry is :blocked(named, _) and named == mailbox))
  }

  match take entry {
    :queued(id, message) => {
      if @mails.has(id) { return false }
      @mails[id] = message
    }
    :updated(id, position, status) => {
      edit message = @mails.get(id) else return false
      return message.set_status(position, status)
    }
    :blocked(mailbox, reason) => @lists.add(:blocked, mailbox, reason)
    :unsubscribed(mailbox, reason) => @lists.add(:unsubscribed, mailbox, reason)
    :changed(change) => {
      if change.number <= @last_change { return false }
      @lists.apply(change)
      @last_change = change.number
    }
    :caught_up(number) => {
      if number < @last_change { return false }
      @last_change = number
    }
    :paced(domain, 0) => _ = @gaps.swap_remove(domain)
    :paced(domain, gap) => @gaps[domain] = gap
    :reported(id) => {
      edit message = @mails.get(id) else return false
      return message.mark_reported()
    }
    :removed(id) => {
      message = @mails.get(id) else return false
      if not message.is_settled() or message.is_report_due() { return false }
      _ = @mails.swap_remove(id)
    }
  }

  true
}

// Passes on the entries that would rebuild this ledger from an empty one.
pub fn Ledger.each_entry(self, visit: fn(take Entry)) {
  for id, message in @mails { visit(:queued(id, message)) }
  for mailbox, reason in @lists.blocked { visit(:blocked(mailbox, reason)) }
  for mailbox, reason in @lists.unsubscribed { visit(:unsubscribed(mailbox, reason)) }
  if @last_change > 0 { visit(:caught_up(@last_change)) }
  for domain, gap in @gaps { visit(:paced(domain, gap)) }
}
