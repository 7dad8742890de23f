// One domain's queue. It decides which recipients go next, and when.
import ./address { Address }
import ./envelope { Kind }
import ./line { Line, Slot }
import ./lists { Lists }
import ./pace { Pace }

// A message's id, and a recipient's position in that message.
pub type Delivery = (Text, Size)

pub data Pick { due: Moment, position: Size, address: Address }

// Recipients of one message who have left the line. Those in `picks` are now being sent to.
pub data Group { kind: Kind, id: Text, picks: List<Pick>, ruled_out: List<Pick> }

pub type Lane {
  pub pace: Pace,
  pub trouble: Text? = none,         // why the latest batch reached no server
  pub readonly in_flight: Size = 0,  // batches, each on its own connection
  receipts: Line = Line.new(),
  newsletters: Line = Line.new(),
  // The mailboxes in those batches, and what each is being sent. Each is on one connection at a
  // time, or one could be trying it just as another learned that it has to be blocked.
  pub readonly busy: Map<Text, Delivery> = Map(),
}
  claim @in_flight <= pace.max_connections

// Who stands at this place in line, if anybody does.
pub spec fn Lane.at(self, kind: Kind, slot: Slot) -> Address? {
  match kind {
    :receipt => @receipts.get(slot)
    :newsletter => @newsletters.get(slot)
  }
}

pub fn Lane.new(take speed: Pace) -> Lane {
  claim every kind: Kind, slot: Slot { result.at(kind, slot) is none }
  claim result.busy.is_empty() and result.pace == speed and result.in_flight == 0

  Lane { pace: speed }
}

fn Lane.line(self, kind: Kind) -> edit Line {
  match kind {
    :receipt => @receipts
    :newsletter => @newsletters
  }
}

pub fn Lane.add(edit self, kind: Kind, take slot: Slot, take to: Address) {
  claim every line: Kind, other: Slot {
    @at(line, other) == if line == kind and other == slot { to } else { (old self).at(line, other) }
  }

  @line(kind).add(slot, to)
}

// Returns false if the slot isn't in line, as when it's being sent.
pub fn Lane.remove(edit self, kind: Kind, slot: Slot) -> Bool {
  claim result == ((old self).at(kind, slot) is not none)
  claim every line: Kind, other: Slot {
    @at(line, other)
      == if line == kind and other == slot { none } else { (old self).at(line, other) }
  }

  @line(kind).remove(slot)
}

pub fn Lane.is_empty(self) -> Bool {
  claim if result {
    every kind: Kind, slot: Slot { @at(kind, slot) is none }
  }

  @in_flight == 0 and @busy.is_empty() and @receipts.is_empty() and @newsletters.is_empty()
}

// When mail of this kind may go next. It's none until something else changes the lane.
pub fn Lane.next_turn(self, kind: Kind, now: Moment) -> Moment? {
  if @in_flight >= @pace.connections() { return none }

  first = try @line(kind).front()
  at = max(max(now, @pace.next_start), first.key.0)
  match kind {
    :receipt => at  // If this one's mailbox is busy, `start` looks for another.
    :newsletter => if @is_busy(first.value) or @receipts.has_due(at) { none } else { at }
  }
}

fn Lane.is_busy(self, to: Address) -> Bool { @busy.has(address.mailbox(to)) }

// Takes the next group of the wanted kind, if its turn has come. After it's sent, call `release`
// for each pick and then `finish`, unless it has no picks.
pub fn Lane.start(edit self, wanted: Kind, now: Moment, listed: Lists) -> Group? {
  claim if result is some(group) { group.kind == wanted }
  claim if result is some(group) {
    every pick in group.picks { not listed.rules_out(wanted, address.mailbox(pick.address)) }
  }

  // The group has left its line, and its picks' mailboxes are the only ones that became busy.
  claim if result is some(group) {
    every pick in group.picks {
      @has_lost(old self, group, pick) and @is_sending(group.id, pick)
    }
  }

  claim if result is some(group) {
    every pick in group.ruled_out {
      @has_lost(old self, group, pick) and listed.rules_out(wanted, address.mailbox(pick.address))
    }
  }

  claim every kind: Kind, slot: Slot {
    if @at(kind, slot) is some(to) { (old self).at(kind, slot) == to }
  }

  claim every mailbox: Text {
    @busy.get(mailbox) == (old @busy).get(mailbox)
      or (not (old @busy).has(mailbox)
        and result is some(group)
        and any pick in group.picks { address.mailbox(pick.address) == mailbox })
  }

  // Nobody leaves a line without being in the group.
  claim every kind: Kind, slot: Slot {
    if (old self).at(kind, slot) is some(to) and @at(kind, slot) is none {
      result is some(group)
        and slot.1 == group.id
        and (@busy.get(address.mailbox(to)) == (slot.1, slot.2)
          or any pick in group.ruled_out { pick.position == slot.2 })
    }
  }

  // No newsletter leaves its line while a receipt is due.
  claim identical(@newsletters, old @newsletters)
    or every slot: Slot { (old self).at(:receipt, slot) is none or slot.0 > now }
  claim if result is some(group) and group.kind is :newsletter {
    every slot: Slot { @at(:receipt, slot) is none or slot.0 > now }
  }

  claim @in_flight
    == old @in_flight + (if result is some(group) and not group.picks.is_empty() { 1 } else { 0 })

  // A batch waits for its turn, and puts the next turn off by the gap for each of its recipients.
  claim if result is not none { now >= (old @pace).next_start }
  claim if result is not none and @pace.gap > 0 { old @in_flight == 0 }
  claim @pace.gap == (old @pace).gap
  claim if result is some(group) and not group.picks.is_empty() {
    group.picks.size <= (old @pace).batch_limit <= pace.max_batch_size
      and @pace.next_start == now + pace.time_for(group.picks.size, @pace.gap)
  } else {
    @pace == old @pace
  }

  @receipts.pass_busy(@busy)
  turn = try @next_turn(wanted, now)
  if turn > now { return none }

  room = @pace.batch_size()
  group = match wanted {
    :receipt => take_group(:receipt, edit @receipts, edit @busy, room, now, listed)
    :newsletter => take_group(:newsletter, edit @newsletters, edit @busy, room, now, listed)
  }

  if not group.picks.is_empty() {
    @in_flight += 1
    @pace.start_batch(group.picks.size, now)
  }

  group
}

pub spec fn Lane.has_lost(self, before: Lane, group: Group, pick: Pick) -> Bool {
  slot = (pick.due, group.id, pick.position)
  before.at(group.kind, slot) == pick.address and @at(group.kind, slot) is none
}

// Takes from the front of the line for as long as the recipients can share a batch. A busy
// mailbox ends a newsletter's batch, but a receipt's passes it.
fn take_group(
  kind: Kind,
  edit line: Line,
  edit busy: Map<Text, Delivery>,
  room: Size,
  now: Moment,
  listed: Lists,
) -> Group {
  claim result.kind == kind and result.picks.size <= room
  claim is_taken(result, old line, line, old busy, busy, listed)
  claim every pick in result.picks { not listed.rules_out(kind, address.mailbox(pick.address)) }

  front = line.front() else panic("a line that has a turn isn't empty")
  var group = Group { kind, id: front.key.1, picks: [], ruled_out: [] }
  while group.picks.size < room and line.front() is some(next) {
    invariant is_taken(group, old line, line, old busy, busy, listed)

    (due, id, position) = next.key
    mailbox = address.mailbox(next.value)
    if due > now or id != group.id or busy.has(mailbox) { break }

    pick = Pick { due, position, address: next.value }
    _ = line.remove((due, group.id, position))
    if listed.rules_out(kind, mailbox) {
      group.ruled_out.push(pick)
    } else {
      busy[mailbox] = (group.id, position)
      group.picks.push(pick)
    }

    if kind is :receipt { line.pass_busy(busy) }
  }

  group
}

// How taking a group changes its line, and the busy mailboxes.
spec fn is_taken(
  group: Group,
  before: Line,
  after: Line,
  was_busy: Map<Text, Delivery>,
  busy: Map<Text, Delivery>,
  listed: Lists,
) -> Bool {
  (every slot: Slot {
    after.get(slot) is none or after.get(slot) == before.get(slot)
  })
    and (every mailbox, sent in was_busy { busy.get(mailbox) == sent })
    and (every mailbox, sent in busy {
      was_busy.has(mailbox)
        or (sent.0 == group.id and any pick in group.picks {
          pick.position == sent.1 and address.mailbox(pick.address) == mailbox
        })
    })
    and (every pick in group.picks {
      has_left(group.id, pick, before, after)
        and busy.get(address.mailbox(pick.address)) == (group.id, pick.position)
        and not was_busy.has(address.mailbox(pick.address))
        and not listed.rules_out(group.kind, address.mailbox(pick.address))
    })
    and (every pick in group.ruled_out {
      has_left(group.id, pick, before, after)
        and listed.rules_out(group.kind, address.mailbox(pick.address))
    })
    and (every slot: Slot {
      if before.get(slot) is some(to) and after.get(slot) is none {
        slot.1 == group.id
          and (busy.get(address.mailbox(to)) == (slot.1, slot.2)
            or any pick in group.ruled_out { pick.position == slot.2 })
      }
    })
}

spec fn has_left(id: Text, pick: Pick, before: Line, after: Line) -> Bool {
  slot = (pick.due, id, pick.position)
  before.get(slot) == pick.address and after.get(slot) is none
}

pub fn Lane.is_sending(self, id: Str, pick: Pick) -> Bool {
  @busy.get(address.mailbox(pick.address)) == (id, pick.position)
}

// Frees a mailbox for other mail, once its answer is in.
pub fn Lane.release(edit self, id: Str, pick: Pick) {
  claim every kind: Kind, slot: Slot { @at(kind, slot) == (old self).at(kind, slot) }

  sent = @busy.swap_remove(address.mailbox(pick.address))
  if sent != (id, pick.position) { panic("only a recipient who is being sent to is answered") }
  @receipts.call_back(pick.address)
}

// Frees a batch's connection.
pub fn Lane.finish(edit self) {
  require @in_flight > 0

  @in_flight -= 1
}
