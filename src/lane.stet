// One domain's queue. It decides which recipients go next, and when.
import sorted { SortedMap }
import ./address { Address }
import ./envelope { Kind }
import ./pace { Pace }

// A place in line: when it's due, the message's id, and the recipient's position in that message.
// So one message's recipients stand together, and go out in one batch.
pub type Slot = (Moment, Text, Size)

type Line = SortedMap<Slot, Address>

pub data Pick { position: Size, address: Address }

// Recipients of one message who have left the line. Those in `picks` are now being sent to.
pub data Group { id: Text, picks: List<Pick>, blocked: List<Pick> }

pub type Lane {
  pub pace: Pace,
  pub trouble: Text? = none,         // why the latest batch reached no server
  pub readonly in_flight: Size = 0,  // batches, each on its own connection
  receipts: Line = SortedMap.new(),
  newsletters: Line = SortedMap.new(),
  // The mailboxes in those batches. Each is on one connection at a time, or one could be trying it
  // just as another learned that it has to be blocked.
  busy: Set<Text> = Set(),
}
  claim @in_flight <= pace.max_connections
  claim @receipts.is_valid()

pub fn Lane.new(take speed: Pace) -> Lane { Lane { pace: speed } }

fn Lane.line(self, kind: Kind) -> edit Line {
  match kind {
    :receipt => @receipts
    :newsletter => @newsletters
  }
}

pub fn Lane.add(edit self, kind: Kind, take slot: Slot, take to: Address) {
  _ = @line(kind).put(slot, to)
}

// Returns false if the slot isn't in line, as when it's being sent.
pub fn Lane.remove(edit self, kind: Kind, slot: Slot) -> Bool {
  @line(kind).remove(slot) is not none
}

pub fn Lane.is_empty(self) -> Bool {
  @in_flight == 0 and @receipts.is_empty() and @newsletters.is_empty()
}

pub data Turn { kind: Kind, at: Moment }

// Which kind of mail goes next, and when. It's none until mail is added or a batch ends.
pub fn Lane.next_turn(self, now: Moment) -> Turn? {
  if @in_flight >= @pace.connections() { return none }

  earliest = max(now, @pace.next_start)
  if @newsletters.first() is some(first) and not @is_busy(first.value) {
    at = max(earliest, first.key.0)
    if not @has_receipt_due(at) { return Turn { kind: :newsletter, at } }
  }

  receipt = try @receipts.first()
  if @is_busy(receipt.value) { return none }
  Turn { kind: :receipt, at: max(earliest, receipt.key.0) }
}

fn Lane.has_receipt_due(self, time: Moment) -> Bool {
  @receipts.first() is some(first) and first.key.0 <= time
}

fn Lane.is_busy(self, to: Address) -> Bool { @busy.has(address.mailbox(to)) }

// Takes the next group, if its turn has come. Unless it has no picks, call `finish` after it's
// sent.
pub fn Lane.start(edit self, now: Moment, blocked: Map<Text, Text>) -> Group? {
  claim if result is some(group) {
    every pick in group.picks { not blocked.has(address.mailbox(pick.address)) }
  }

  // No newsletter leaves its line while a receipt is due.
  claim identical(@newsletters, old @newsletters)
    or every receipt in (old @receipts).entries() { receipt.key.0 > now }
  claim @in_flight
    == old @in_flight + (if result is some(group) and not group.picks.is_empty() { 1 } else { 0 })

  // A batch waits for its turn, and puts the next turn off by the gap for each of its recipients.
  claim if result is not none { now >= (old @pace).next_start }
  claim @pace.gap == (old @pace).gap
  claim if result is some(group) and not group.picks.is_empty() {
    group.picks.size <= pace.max_batch_size
      and @pace.next_start == now + pace.time_for(group.picks.size, @pace.gap)
  } else {
    @pace == old @pace
  }

  turn = try @next_turn(now)
  if turn.at > now { return none }

  room = @pace.batch_size()
  group = match turn.kind {
    :receipt => take_group(edit @receipts, edit @busy, room, now, blocked)
    :newsletter => take_group(edit @newsletters, edit @busy, room, now, blocked)
  }

  if not group.picks.is_empty() {
    @in_flight += 1
    @pace.start_batch(group.picks.size, now)
  }

  group
}

// Takes from the front of the line for as long as the recipients can share a batch.
fn take_group(
  edit line: Line,
  edit busy: Set<Text>,
  room: Size,
  now: Moment,
  blocked: Map<Text, Text>,
) -> Group {
  claim if (old line).is_valid() { line.is_valid() }
  claim every pick in result.picks { not blocked.has(address.mailbox(pick.address)) }

  front = line.first() else panic("a line that has a turn isn't empty")
  var group = Group { id: front.key.1, picks: [], blocked: [] }
  while group.picks.size < room and line.first() is some(next) {
    (due, id, position) = next.key
    mailbox = address.mailbox(next.value)
    if due > now or id != group.id or busy.has(mailbox) { break }

    pick = Pick { position, address: next.value }
    _ = line.pop_first()
    if blocked.has(mailbox) {
      group.blocked.push(pick)
    } else {
      busy.add(mailbox)
      group.picks.push(pick)
    }
  }

  group
}

pub fn Lane.finish(edit self, picks: [Pick]) {
  require @in_flight > 0

  @in_flight -= 1
  for pick in picks { @busy.swap_remove(address.mailbox(pick.address)) }
}
