// Which domain gets the next free connection. Domains take turns, and those with a receipt to send
// go before those with a newsletter.
import sorted { SortedSet }
import ./envelope { Kind }
import ./lane { Turn }

type Waiting = SortedSet<(Moment, Text)>

pub type Agenda {
  turns: Map<Text, Turn> = Map(),
  receipts: Waiting = SortedSet.new(),
  newsletters: Waiting = SortedSet.new(),
}

pub fn Agenda.new() -> Agenda { Agenda {} }

fn Agenda.waiting(self, kind: Kind) -> edit Waiting {
  match kind {
    :receipt => @receipts
    :newsletter => @newsletters
  }
}

// Replaces the domain's turn. If the old one and the new one have both come, it keeps its place.
pub fn Agenda.set(edit self, domain: Str, turn: Turn?, now: Moment) {
  earlier = @remove(domain)
  Turn { kind, at } = turn else return
  time = if at <= now and earlier is some(was) { min(was.at, at) } else { at }
  @turns[domain] = Turn { kind, at: time }
  _ = @waiting(kind).add((time, domain))
}

fn Agenda.remove(edit self, domain: Str) -> Turn? {
  turn = try @turns.swap_remove(domain)
  _ = @waiting(turn.kind).remove((turn.at, domain))
  turn
}

// Removes and returns a domain whose turn has come.
pub fn Agenda.pop_due(edit self, now: Moment) -> Text? {
  for kind in [Kind.receipt, Kind.newsletter] {
    if @waiting(kind).first() is some((at, domain)) and at <= now {
      due = copy domain
      _ = @remove(due)
      return due
    }
  }

  none
}

pub fn Agenda.next_time(self) -> Moment? {
  Kind.all.filter_map(kind => @waiting(kind).first()?.0).min()
}

test "receipts go first, and then whichever domain has waited longest" {
  start = Moment.epoch()
  now = start + 1m
  var agenda = Agenda {}
  agenda.set("z.test", Turn { kind: :newsletter, at: start }, start)
  agenda.set("a.test", Turn { kind: :newsletter, at: now }, now)
  agenda.set("z.test", Turn { kind: :newsletter, at: now }, now)
  agenda.set("paid.test", Turn { kind: :receipt, at: now }, now)
  agenda.set("slow.test", Turn { kind: :receipt, at: now + 1s }, now)

  expect List.filled_by(4, _ => agenda.pop_due(now) else "")
    == ["paid.test", "z.test", "a.test", ""]
  expect agenda.next_time() == now + 1s
}
