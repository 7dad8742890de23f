// The recipients who are waiting for one kind of mail at one domain, in order.
//
// Those whose mailbox is busy can step aside for the others, and keep their places. They come back
// one at a time, so that thousands of messages for one mailbox aren't passed again for each batch.
import sorted { SortedMap, SortedSet }
import ./address { Address }

// A place in line: when it's due, the message's id, and the recipient's position in that message.
// So one message's recipients stand together, and go out in one batch.
pub type Slot = (Moment, Text, Size)

pub type Line {
  standing: SortedMap<Slot, Address> = SortedMap.new(),
  aside: SortedMap<Slot, Address> = SortedMap.new(),
  aside_by_mailbox: Map<Text, SortedSet<Slot>> = Map(),
}
  claim @standing.is_valid() and @aside.is_valid()
  claim every slot: Slot { @standing.get(slot) is none or @aside.get(slot) is none }

// Who has this place, whether or not they've stepped aside.
pub spec fn Line.get(self, slot: Slot) -> Address? {
  if @standing.get(slot) is some(to) { to } else { @aside.get(slot) }
}

pub fn Line.new() -> Line {
  claim every slot: Slot { result.get(slot) is none }

  Line {}
}

pub fn Line.is_empty(self) -> Bool {
  claim if result {
    every slot: Slot { @get(slot) is none }
  }

  @standing.is_empty() and @aside.is_empty()
}

// Whether anybody is due by this time, including those who have stepped aside.
pub fn Line.has_due(self, time: Moment) -> Bool {
  claim result or every slot: Slot { @get(slot) is none or slot.0 > time }

  (@standing.first() is some(first) and first.key.0 <= time)
    or (@aside.first() is some(passed) and passed.key.0 <= time)
}

// The first who hasn't stepped aside.
pub fn Line.front(self) -> read sorted.Entry<Slot, Address>? {
  claim if result is some(first) { @get(first.key) == first.value }

  @standing.first()
}

pub fn Line.add(edit self, take slot: Slot, take to: Address) {
  claim every other: Slot {
    @get(other) == if other == slot { to } else { (old self).get(other) }
  }

  if @aside.has(slot) { panic("nobody is put in line twice") }
  _ = @standing.put(slot, to)
}

// Returns false if nobody has this place.
pub fn Line.remove(edit self, slot: Slot) -> Bool {
  claim result == ((old self).get(slot) is not none)
  claim every other: Slot {
    @get(other) == if other == slot { none } else { (old self).get(other) }
  }

  to = @standing.remove(slot) else @take_from_aside(slot) else return false
  @call_back(to)
  true
}

// Has whoever is at the front step aside, until that's somebody whose mailbox isn't busy.
pub fn Line.pass_busy<V>(edit self, busy: Map<Text, V>) {
  claim every slot: Slot { @get(slot) == (old self).get(slot) }

  while @standing.first() is some(front) and busy.has(address.mailbox(front.value)) {
    invariant every slot: Slot { @get(slot) == (old self).get(slot) }

    first = @standing.pop_first() else panic("somebody is at the front")
    _ = @aside_by_mailbox.get_or_insert(address.mailbox(first.value), SortedSet.new())
      .add(first.key)
    _ = @aside.put(first.key, first.value)
  }
}

// Brings back the first who stepped aside for this address. Call it when the mailbox is free again.
pub fn Line.call_back(edit self, to: Address) {
  claim every slot: Slot { @get(slot) == (old self).get(slot) }

  if @aside.is_empty() { return }
  slots = @aside_by_mailbox.get(address.mailbox(to)) else return
  first = copy (slots.first() else panic("an empty set isn't kept"))
  waiting = @take_from_aside(first) else panic("they stepped aside")
  _ = @standing.put(first, waiting)
}

fn Line.take_from_aside(edit self, slot: Slot) -> Address? {
  to = try @aside.remove(slot)
  mailbox = address.mailbox(to)
  edit slots = @aside_by_mailbox[mailbox]
  _ = slots.remove(slot)
  if slots.is_empty() { _ = @aside_by_mailbox.swap_remove(mailbox) }
  to
}
