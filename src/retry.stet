// When a deferred recipient is tried again, and when the relay gives up.

const min_delay = 1m
const max_delay = 1h
const lifetime = 120h  // RFC 5321, 4.5.4.1, asks for four or five days.

// Waiting for as long as the message has already waited doubles the delay each time.
pub fn next_try(queued_at: Moment, now: Moment) -> Moment {
  now + min(max(now - queued_at, min_delay), max_delay)
}

pub fn deadline(queued_at: Moment) -> Moment { queued_at + lifetime }
