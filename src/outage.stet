// Works out who in a batch is offered to the backup, and what its answers mean for the batch.
import ./answer { Answer, OwnReply }
import ./dispatcher { Outcome }

// A server didn't get the message, because it couldn't be reached or the connection was lost.
pub data Outage {
  why: Text,
  replies: List<OwnReply>,  // what it had said to each of the batch's recipients
}

pub fn Outage.unreached(why: Str, recipients: Size) -> Outage {
  Outage { why, replies: List.filled(recipients, OwnReply.missing) }
}

// The indexes of the recipients whom the server had neither refused nor deferred.
pub fn Outage.stranded(self) -> List<Size> {
  var indexes = List<Size>()
  for index, own in @replies {
    // The SMTP client takes an unusual yes for a refusal.
    if own is not :refused(reply) or 200 <= reply.code <= 299 { indexes.push(index) }
  }

  indexes
}

// The whole batch's answers, given the backup's for those who were stranded.
pub fn Outage.merge(self, at_domain: Outcome, at_backup: [Answer]) -> List<Answer> {
  stranded = @stranded()

  // As on one connection, "too many" is no reason to wait if the batch got somewhere.
  can_go_at_once = at_backup.any(each => each is :accepted | :split(_))
  List.filled_by(@replies.size, index => {
    if stranded.find(index) is some(at) {
      at_backup[at]
    } else if can_go_at_once and @replies[index] is :refused(reply) and reply.means_too_many() {
      Answer.not_tried
    } else {
      at_domain.answer_to(index)
    }
  })
}
