// One try at a batch, and where the batch stands after several.
import ./answer { OwnReply }
import ./outage { Outage }
import ./outcome { Outcome }

// Only an outage lets the backup have the batch.
pub data Attempt { outcome: Outcome, outage: Outage? = none }

pub fn Attempt.unreached(why: Str, recipients: Size) -> Attempt {
  replies = List.filled(recipients, OwnReply.missing)
  Attempt { outcome: :unreachable(why), outage: Outage { why, replies } }
}

// A refusal says more about a domain than another of its servers that's down.
fn Attempt.outweighs(self, later: Attempt) -> Bool {
  @outcome is :turned_away(_) and later.outcome is not :answered(_)
}

// Where the batch stands after this try, which got no answers, and then a later one.
pub fn Attempt.combined_with(self, later: Attempt) -> Attempt {
  // A refusal keeps the batch from the backup, whatever becomes of the other try.
  claim (result.outage is not none) == (@outage is not none and later.outage is not none)

  Attempt {
    outcome: if @outweighs(later) { @outcome } else { later.outcome },
    outage: if @outage is none { none } else { later.outage },
  }
}

// The outcome that `combined_with` leaves out.
pub fn Attempt.passed_over(self, later: Attempt) -> Outcome {
  if @outweighs(later) { later.outcome } else { @outcome }
}

test "a refusal stands unless a later try gets answers, and only two outages make one" {
  down = Attempt.unreached("down", 1)
  (busy, closed) =
    (Attempt { outcome: :turned_away("421") }, Attempt { outcome: :turned_away("554") })
  taken = Attempt { outcome: :answered([:accepted]) }
  (first, later, standing, left_out) = each(
    (down, down, down, down),
    (down, busy, busy, down),
    (busy, down, busy, down),
    (busy, closed, busy, closed),
    (busy, taken, taken, busy),
  )

  expect first.combined_with(later) == standing and first.passed_over(later) == left_out.outcome
}
