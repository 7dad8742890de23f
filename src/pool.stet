// Connections that are open between batches, by destination: a domain, or the backup. A courier
// only opens one if its destination has none here, so the limit on a domain's batches limits its
// connections too.
import ./routing { Destination }
import ./session { Session }

const max_idle = 100

// This is longer than the slowest pace, so a slowed domain keeps its connection.
const idle_time = 1m

type Idle { destination: Destination, since: MonotonicTime, session: Session }

pub type IdleSessions { oldest_first: List<Idle> = [] }

pub shared port Pool = IdleSessions { borrow, give_back, take_unwanted }

pub fn IdleSessions.new() -> IdleSessions { IdleSessions {} }

// Returns the destination's most recently used session, which leaves any spare ones to time out.
fn IdleSessions.borrow(edit self, destination: Destination) -> Session? {
  index = try @oldest_first.find_last_where(idle => idle.destination == destination)
  @oldest_first.remove(index).session
}

fn IdleSessions.give_back(edit self, destination: Destination, take session: Session) {
  @oldest_first.push(Idle { destination, since: Clock.monotonic(), session })
}

fn IdleSessions.take_unwanted(edit self, wants_none: Bool) -> Session? {
  oldest = try @oldest_first.first()
  is_stale = Clock.monotonic() - oldest.since >= idle_time
  if not (wants_none or is_stale or @oldest_first.size > max_idle) { return none }
  @oldest_first.remove(0).session
}

// Keeps the session if it can carry another message, and otherwise closes it.
pub fn keep(destination: Destination, take used: Session) {
  claim before Pool.give_back(_, kept) { kept.is_reusable }

  if used.is_reusable { Pool.give_back(destination, used) } else { used.close() }
}

// Closes the sessions that have been idle for too long, or that there's no room for.
pub fn trim() {
  while Pool.take_unwanted(false) is some(unwanted) { unwanted.quit() }
}

pub fn close_all() {
  while Pool.take_unwanted(true) is some(unwanted) { unwanted.quit() }
}
