// The two lists of mailboxes that mail is kept from, and the changes that commands make to them.
import bytes { Bytes }
import ./address
import ./envelope { Kind }
import ./mail { Status }

pub type ListName = blocked | unsubscribed

pub type Action = add(reason: Text) | remove

// What one command did. Changes are numbered in the order that they were made, from 1.
pub data Change { number: Size, list: ListName, action: Action, mailboxes: List<Text> }

pub Change is Bytes { is_saved = true }

// Each list has the reason that each of its mailboxes is there.
pub type Lists {
  pub readonly blocked: Map<Text, Text> = Map(),
  pub readonly unsubscribed: Map<Text, Text> = Map(),
}

pub fn Lists.new() -> Lists { Lists {} }

pub fn Lists.named(self, list: ListName) -> read Map<Text, Text> {
  match list {
    :blocked => @blocked
    :unsubscribed => @unsubscribed
  }
}

// Why the mailbox is on this list, if it is.
pub spec fn Lists.reason(self, list: ListName, mailbox: Text) -> Text? {
  if list is :blocked { @blocked.get(mailbox) } else { @unsubscribed.get(mailbox) }
}

// Whether the change has been made for its first `count` mailboxes, and nothing else differs.
pub spec fn Lists.has_applied(self, before: Lists, change: Change, count: Int) -> Bool {
  every list: ListName, mailbox: Text {
    (was, now) = (before.reason(list, mailbox), @reason(list, mailbox))
    is_named = any at, each in change.mailboxes { at < count and each == mailbox }
    if list == change.list and is_named {
      match change.action {
        :add(reason) => if was is none { now == reason } else { now == was }
        :remove => now is none
      }
    } else {
      now == was
    }
  }
}

// Whether all that has happened is that more mailboxes have been blocked.
pub spec fn Lists.has_only_blocked(self, before: Lists) -> Bool {
  identical(@unsubscribed, before.unsubscribed)
    and every mailbox, reason in before.blocked { @blocked.get(mailbox) == reason }
}

pub fn Lists.rules_out(self, kind: Kind, mailbox: Str) -> Bool {
  @blocked.has(mailbox) or (kind is :newsletter and @unsubscribed.has(mailbox))
}

// How this kind of mail fails for the address, if a list rules it out.
pub fn Lists.failure(self, kind: Kind, to: Str) -> Status? {
  claim (result is not none) == @rules_out(kind, address.mailbox(to))

  mailbox = address.mailbox(to)
  if @blocked.get(mailbox) is some(reason) { return :failed(:blocked, reason) }
  if kind is :receipt { return none }
  :failed(:unsubscribed, try @unsubscribed.get(mailbox))
}

// A mailbox that's already on the list keeps its reason.
pub fn Lists.add(edit self, list: ListName, mailbox: Str, reason: Str) {
  match list {
    :blocked => _ = @blocked.get_or_insert(mailbox, reason)
    :unsubscribed => _ = @unsubscribed.get_or_insert(mailbox, reason)
  }
}

fn Lists.remove(edit self, list: ListName, mailbox: Str) {
  match list {
    :blocked => _ = @blocked.swap_remove(mailbox)
    :unsubscribed => _ = @unsubscribed.swap_remove(mailbox)
  }
}

pub fn Lists.apply(edit self, change: Change) {
  claim @has_applied(old self, change, change.mailboxes.size)

  for done, mailbox in change.mailboxes {
    invariant @has_applied(old self, change, done)

    match change.action {
      :add(reason) => @add(change.list, mailbox, reason)
      :remove => @remove(change.list, mailbox)
    }
  }
}
