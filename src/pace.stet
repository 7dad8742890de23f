// How fast one domain is sent to. It starts at full speed. Each temporary refusal halves the speed,
// and each batch that's accepted wins a little back, so it settles near what the domain allows.
import ./outcome { Outcome }

pub const max_connections = 3
pub const max_batch_size = 100  // Every server has to take this many (RFC 5321, 4.5.3.1.8).

pub type BatchSize = Int where 1 <= it <= max_batch_size

// The milliseconds to leave for each recipient, or 0 at full speed.
pub type Gap = Int where 0 <= it <= max_gap

const first_gap = 10
pub const max_gap = 30_000
const max_burst_ms = 2000  // One batch uses at most this much of a slowed domain's time.
const rest_after_refusal = 5s

// How long to leave a domain that can't be reached. It doubles each time.
const first_pause = 2s
const max_pause = 30m

data Pause { since: Moment, length: Duration }

pub type Pace {
  pub readonly gap: Gap,
  pub readonly next_start: Moment,
  pub readonly batch_limit: BatchSize = max_batch_size,
  pause: Pause? = none,
}
  // Nothing that's learned about a domain cuts a wait short.
  claim every method except [start_batch] { @next_start >= old @next_start }

pub fn Pace.new(gap: Gap, now: Moment) -> Pace { Pace { gap, next_start: now } }

pub fn Pace.connections(self) -> Size {
  claim 1 <= result <= max_connections
  claim if @gap > 0 { result == 1 }

  if @gap == 0 and @pause is none { max_connections } else { 1 }
}

pub fn Pace.batch_size(self) -> Size {
  claim 1 <= result <= @batch_limit <= max_batch_size

  if @gap == 0 { @batch_limit } else { (max_burst_ms / @gap).clamp(1, @batch_limit) }
}

// Learns from how a batch ended. `sent_at` is the gap when it began.
pub fn Pace.learn(edit self, sent_at: Gap, outcome: Outcome, now: Moment) {
  claim is_gap_after(outcome, sent_at, old @gap, @gap)
  claim @next_start >= old @next_start

  // Later batches are at most half the size of one that was split, so the splitting ends.
  claim @batch_limit <= old @batch_limit
  claim if outcome is :answered(answers) and answers.count(each => each is :split(_)) >= 2 {
    2 * @batch_limit <= answers.count(each => each is :split(_))
  }

  match outcome {
    :answered(answers) => {
      @note_reached()
      split = answers.count(each => each is :split(_))
      if split >= 2 { @note_too_many(split) }
      if answers.any(each => each is :try_later(_)) {
        @slow_down(sent_at, now)
      } else {
        @speed_up(sent_at, answers.count(each => each is :accepted))
        if answers.any(each => each is :not_ready(_)) { @ease_off() }
      }
    }
    :unreachable(_) => @note_unreachable(now)
    :turned_away(_) => {
      @slow_down(sent_at, now)
      @note_unreachable(now)
    }
  }
}

// Whether a domain's gap may go from `was` to `gap` for a batch that began at the gap `sent_at`.
pub spec fn is_gap_after(outcome: Outcome, sent_at: Gap, was: Gap, gap: Gap) -> Bool {
  is_slower = gap >= was and (gap > sent_at or gap == max_gap)
  match outcome {
    :answered(answers) if answers.any(each => each is :try_later(_)) => is_slower
    :answered(answers) if answers.any(each => each is :not_ready(_)) => gap > 0
    // Neither a permanent refusal nor a batch that's split slows the domain.
    :answered(_) => gap <= was
    :turned_away(_) => is_slower
    :unreachable(_) => gap == was
  }
}

// Learns that a message for this many addresses was too much for the domain. Batches that were out
// together only halve the limit once, and one that ends late can't raise it.
fn Pace.note_too_many(edit self, taken: Size) {
  require taken >= 2

  @batch_limit = min(@batch_limit, taken / 2)
}

pub fn Pace.forget_batch_limit(edit self) { @batch_limit = max_batch_size }

pub fn Pace.start_batch(edit self, recipients: Size, now: Moment) {
  claim @gap == old @gap and @next_start == now + time_for(recipients, @gap)

  @next_start = now + Duration.from_ms(@gap) * recipients
}

// How much of a domain's time a batch uses up.
pub spec fn time_for(recipients: Size, gap: Gap) -> Duration { 1ms * gap * recipients }

pub proof fn larger_gap_is_slower(recipients: Size, smaller: Gap, larger: Gap) {
  require 1 <= recipients <= max_batch_size, smaller < larger
  claim time_for(recipients, smaller) < time_for(recipients, larger)
}

// Batches that were out together are often refused together, and that only counts once.
fn Pace.slow_down(edit self, sent_at: Gap, now: Moment) {
  claim @gap > sent_at or @gap == max_gap
  claim @gap >= old @gap and @next_start >= old @next_start
  claim @gap >= min(2 * sent_at, 30_000) and @next_start >= now + 5s

  @gap = max(@gap, (sent_at * 2).clamp(first_gap, max_gap))
  @wait_until(now + max(Duration.from_ms(@gap), rest_after_refusal))
}

// Leaves full speed, but slows no further. It's for refusals that would go on at any speed.
fn Pace.ease_off(edit self) { @gap = max(@gap, first_gap) }

// Takes a 32nd off the gap for each recipient who accepted, and at most a 16th for one batch.
fn Pace.speed_up(edit self, sent_at: Gap, accepted: Size) {
  claim @gap <= old @gap

  // A domain that accepts mail doesn't stay slow for ever.
  claim if accepted > 0 and sent_at >= old @gap > 0 { @gap < old @gap }

  // A batch that began before the latest refusal doesn't show that the trouble is over.
  if sent_at >= @gap { @gap -= (@gap * min(accepted, 2)).ceil_div(32) }
}

fn Pace.note_unreachable(edit self, now: Moment) {
  // A batch that fails during a pause began before it, so that try has already been counted.
  if @pause is some(last) and now < last.since + last.length { return }

  length = if @pause is some(last) { min(last.length * 2, max_pause) } else { first_pause }
  @pause = Pause { since: now, length }
  @wait_until(now + length)
}

fn Pace.note_reached(edit self) { @pause = none }

fn Pace.wait_until(edit self, time: Moment) { @next_start = max(@next_start, time) }
