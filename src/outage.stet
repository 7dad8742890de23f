// Works out who in a batch is offered to the backup, and what its answers mean for the batch.
import ./answer { Answer, OwnReply }
import ./outcome { Outcome }

// A server didn't get the message, because it couldn't be reached or the connection was lost.
pub data Outage {
  why: Text,
  replies: List<OwnReply>,  // what it had said to each of the batch's recipients
}

pub spec fn is_refusal(own: OwnReply) -> Bool { own is :refused(_) }

// The indexes of the recipients whom the server had neither refused nor deferred.
pub fn Outage.stranded(self) -> List<Size> {
  claim every index in result { index < @replies.size and not is_refusal(@replies[index]) }
  claim every index, own in @replies { is_refusal(own) or result.has(index) }
  claim every at in 1..result.size { result[at - 1] < result[at] }

  var indexes = List<Size>()
  for index, own in @replies {
    if own is not :refused(_) { indexes.push(index) }
  }

  indexes
}

// The whole batch's answers, given the backup's for those who were stranded.
pub fn Outage.merge(self, at_domain: Outcome, at_backup: [Answer]) -> List<Answer> {
  claim result.size == @replies.size

  // Whoever was stranded gets the backup's answer to their own address.
  claim every index, own in @replies {
    is_refusal(own)
      or any at, each in @stranded() { each == index and at_backup.get(at) == result[index] }
  }

  // The rest keep the domain's, except that a "too many" needn't wait.
  claim every index, own in @replies {
    if is_refusal(own) {
      result[index] == at_domain.answer_to(index)
        or (result[index] is :not_tried and own is :refused(reply) and reply.means_too_many())
    }
  }

  stranded = @stranded()

  // As on one connection, "too many" is no reason to wait if the batch got somewhere.
  can_go_at_once = at_backup.any(each => each is :accepted | :split(_))
  List.filled_by(@replies.size, index => {
    if stranded.find(index) is some(at) {
      at_backup[at]
    } else if can_go_at_once and @replies[index] is :refused(reply) and reply.means_too_many() {
      Answer.not_tried
    } else {
      at_domain.answer_to(index)
    }
  })
}
