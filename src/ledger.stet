// All that the relay has to remember. It changes only by entries, which can be saved and replayed.
import bytes { Bytes }
import ./address
import ./mail { Mail, Status }
import ./pace { Gap }

pub type Ledger {
  pub readonly mails: Map<Text, Mail> = Map(),    // by id
  pub readonly blocked: Map<Text, Text> = Map(),  // the refusal that blocked each mailbox
  pub readonly gaps: Map<Text, Gap> = Map(),      // the pace of each domain that's been slowed
}
  // An address stays blocked.
  claim every method {
    every mailbox, _ in old @blocked { @blocked.has(mailbox) }
  }
  // What's settled stays settled, and a message is only forgotten once it's accounted for.
  claim every method {
    every id, was in old @mails {
      if @mails.get(id) is some(now) { now.follows(was) } else { is_accounted_for(was) }
    }
  }

// Each recipient has accepted the message, or has failed and the sender's report has been queued.
spec fn is_accounted_for(message: Mail) -> Bool {
  every each in message.recipients {
    each.status is :accepted
      or (each.status is :failed(_, _) and (message.is_reported or message.sender is none))
  }
}

pub type Entry =
  | queued(id: Text, Mail)
  | updated(id: Text, position: Size, Status)
  | blocked(mailbox: Text, refusal: Text)
  | paced(domain: Text, Gap)
  | reported(id: Text)
  | removed(id: Text)

pub Entry is Bytes { is_saved = true }

pub fn Ledger.new() -> Ledger { Ledger {} }

// Returns false, and changes nothing, if the entry would break a rule.
pub fn Ledger.apply(edit self, take entry: Entry) -> Bool {
  claim every mailbox: Text {
    @blocked.has(mailbox)
      == ((old @blocked).has(mailbox) or (entry is :blocked(named, _) and named == mailbox))
  }

  match take entry {
    :queued(id, message) => {
      if @mails.has(id) { return false }
      @mails[id] = message
    }
    :updated(id, position, status) => {
      edit message = @mails.get(id) else return false
      return message.set_status(position, status)
    }
    :blocked(mailbox, refusal) => @blocked[mailbox] = refusal
    :paced(domain, 0) => _ = @gaps.swap_remove(domain)
    :paced(domain, gap) => @gaps[domain] = gap
    :reported(id) => {
      edit message = @mails.get(id) else return false
      return message.mark_reported()
    }
    :removed(id) => {
      message = @mails.get(id) else return false
      if not message.is_settled() or message.is_report_due() { return false }
      _ = @mails.swap_remove(id)
    }
  }

  true
}

// Passes on the entries that would rebuild this ledger from an empty one.
pub fn Ledger.each_entry(self, visit: fn(take Entry)) {
  for id, message in @mails { visit(:queued(id, message)) }
  for mailbox, refusal in @blocked { visit(:blocked(mailbox, refusal)) }
  for domain, gap in @gaps { visit(:paced(domain, gap)) }
}

// Returns the refusal that put the address on the blocked list, if it's there.
pub fn Ledger.block_on(self, to: Str) -> read Text? { @blocked.get(address.mailbox(to)) }
