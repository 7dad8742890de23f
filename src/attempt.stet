// One try at a batch.
import ./answer { OwnReply }
import ./outage { Outage }
import ./outcome { Outcome }

// Only an outage lets the backup have the batch.
pub data Attempt { outcome: Outcome, outage: Outage? = none }

pub fn Attempt.unreached(why: Str, recipients: Size) -> Attempt {
  replies = List.filled(recipients, OwnReply.missing)
  Attempt { outcome: :unreachable(why), outage: Outage { why, replies } }
}
