// How a batch ended, as a courier tells the dispatcher.
import ./answer { Answer }

pub type Outcome =
  | answered(List<Answer>)  // one for each recipient
  | unreachable(why: Text)  // No server was offered the message.
  | turned_away(why: Text)  // The same, but because one refused the connection.

pub fn Outcome.answer_to(self, index: Size) -> Answer {
  match self {
    :answered(answers) => answers[index]
    :unreachable(_) | :turned_away(_) => :not_tried
  }
}
