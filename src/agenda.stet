// Which domain gets the next free connection. Domains take turns, and each has a separate turn for
// each kind of mail, so that its receipts don't wait for a newsletter that there's no room for.
import sorted { SortedSet }
import ./envelope { Kind }

type Turns {
  by_domain: Map<Text, Moment> = Map(),
  in_order: SortedSet<(Moment, Text)> = SortedSet.new(),
}

fn Turns.remove(edit self, domain: Str) -> Moment? {
  at = try @by_domain.swap_remove(domain)
  _ = @in_order.remove((at, domain))
  at
}

pub type Agenda { receipts: Turns = Turns {}, newsletters: Turns = Turns {} }

pub fn Agenda.new() -> Agenda { Agenda {} }

fn Agenda.turns(self, kind: Kind) -> edit Turns {
  match kind {
    :receipt => @receipts
    :newsletter => @newsletters
  }
}

// Replaces the domain's turn. If the old one and the new one have both come, it keeps its place.
pub fn Agenda.set(edit self, domain: Str, kind: Kind, turn: Moment?, now: Moment) {
  edit turns = @turns(kind)
  earlier = turns.remove(domain)
  at = turn else return
  time = if at <= now and earlier is some(was) { min(was, at) } else { at }
  turns.by_domain[domain] = time
  _ = turns.in_order.add((time, domain))
}

// Removes and returns a turn that has come, for the first of these kinds that has one.
pub fn Agenda.pop_due(edit self, kinds: [Kind], now: Moment) -> (Text, Kind)? {
  claim if result is some((_, kind)) { kinds.has(kind) }

  for kind in kinds {
    if @turns(kind).in_order.first() is some((at, domain)) and at <= now {
      due = copy domain
      _ = @turns(kind).remove(due)
      return (due, kind)
    }
  }

  none
}

pub fn Agenda.next_time(self, kinds: [Kind]) -> Moment? {
  kinds.filter_map(kind => @turns(kind).in_order.first()?.0).min()
}

test "receipts go first, and then whichever domain has waited longest" {
  start = Moment.epoch()
  now = start + 1m
  var agenda = Agenda {}
  agenda.set("z.test", :newsletter, start, start)
  agenda.set("a.test", :newsletter, now, now)
  agenda.set("z.test", :newsletter, now, now)
  agenda.set("paid.test", :receipt, now, now)
  agenda.set("slow.test", :receipt, now + 1s, now)

  kinds = [Kind.receipt, Kind.newsletter]
  expect List.filled_by(4, _ => agenda.pop_due(kinds, now)?.0 else "")
    == ["paid.test", "z.test", "a.test", ""]
  expect agenda.next_time(kinds) == now + 1s
}
