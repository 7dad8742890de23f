// What's said on one SMTP connection, and what that comes to for each recipient. It does no I/O: a
// session passes the bytes both ways, and then says why it stopped.
//
// The SMTP client has the replies that it acted on, and `LastWords` has the refusals that it didn't
// get to. No other module looks at either.
import smtp
import ./address
import ./answer { Answer, Ending, OwnReply, Reply, Speaker }
import ./attempt { Attempt }
import ./config { Hostname }
import ./last_words { LastWords }
import ./letter { Letter }
import ./outage { Outage }
import ./outcome { Outcome }

// Why a session went no further with a letter.
pub type Stop =
  // These come before the message's last line.
  | halted(smtp.Step)  // The client can't go on from the server's reply.
  | lost(why: Text)
  | canceled  // The connection was given up because the relay is stopping.
  // These come after it, so the server may have the message.
  | answered(smtp.Step)
  | unanswered(why: Text)
  | unwritten(why: Text, smtp.Step)  // Writing that line failed, but a reply could still be read.

pub type Dialogue {
  client: smtp.Client,
  has_given_up_tls: Bool,  // The server offered it, but it failed on the previous connection.
  outgoing: List<u8> = [],
  last_words: LastWords = LastWords.new(),
  is_secured: Bool = false,
}

pub fn Dialogue.new(hostname: Hostname, start_tls: smtp.StartTls, first: Letter) -> Dialogue {
  options = smtp.Options {
    start_tls,
    body_type: :eight_bit_if_offered,
    size: first.stored.size,
    keep_open: true,
  }

  to = first.to.map(address.for_smtp)
  client = if first.sender is some(sender) {
    smtp.Client.new(hostname, address.for_smtp(sender), to, options)
  } else {
    smtp.Client.new_bounce(hostname, to, options)
  }

  Dialogue {
    client: client else panic("the name is valid, and there's a recipient"),
    has_given_up_tls: start_tls is :never,
  }
}

pub fn Dialogue.begin(edit self, next: Letter) {
  @last_words = LastWords.new()
  sender = next.sender.map(address.for_smtp)
  to = next.to.map(address.for_smtp)
  step = @client.start_next_message(sender, to, next.stored.size, false, edit @outgoing)
  if step is not :need_input { panic("the session is reusable") }
}

pub fn Dialogue.confirm_tls(edit self) {
  @is_secured = true
  _ = @client.confirm_tls(edit @outgoing)
}

pub fn Dialogue.add_to_body(edit self, chunk: [u8]) {
  if not @client.write_data(chunk, edit @outgoing) { panic("the server has asked for the body") }
}

pub fn Dialogue.end_message(edit self) { _ = @client.end_data(edit @outgoing) }

pub fn Dialogue.quit(edit self) {
  // The client is still waiting for the replies that `hear` left unread.
  if @client.is_sender_refused() and not @client.can_send_again() {
    @outgoing = copy "QUIT\r\n".bytes
  }

  @client.quit(edit @outgoing)
}

pub fn Dialogue.has_outgoing(self) -> Bool { not @outgoing.is_empty() }
pub fn Dialogue.take_outgoing(edit self) -> List<u8> { replace(edit @outgoing, []) }

// A refusal of MAIL ends the exchange at once. The client would wait for the replies to the
// commands that it had pipelined, and forget the refusal if they made no sense.
pub fn Dialogue.hear(edit self, bytes: [u8]) -> smtp.Step {
  var rest = bytes
  while @client.stage() is :sender
      and @last_words.is_refusal_next(rest)
      and rest.find('\n') is some(end) {
    step = @pass_to_client(rest[..end + 1])
    if @client.is_sender_refused() { return :failed(:refused) }
    if step is not :need_input { return step }
    rest = rest[end + 1..]
  }

  @pass_to_client(rest)
}

fn Dialogue.pass_to_client(edit self, bytes: [u8]) -> smtp.Step {
  @last_words.add(bytes)
  @client.read(bytes, edit @outgoing)
}

pub fn Dialogue.is_resetting(self) -> Bool { @client.stage() is :reset }

pub fn Dialogue.is_server_waiting(self) -> Bool {
  @client.can_send_again() or @client.is_sender_refused()
}

// Whether the step that `hear` has just returned is for a 4xx or a 5xx.
pub fn Dialogue.is_refusal(self, step: smtp.Step) -> Bool {
  step is :failed(:refused) and 400 <= @client.code <= 599
}

pub fn Dialogue.accepted_indexes(self, sent: Letter) -> List<Size> {
  var indexes = List<Size>()
  for index in 0..sent.to.size {
    if @own_reply(index, cut_off: none) is :accepted { indexes.push(index) }
  }

  indexes
}

pub fn Dialogue.conclude(self, sent: Letter, stop: Stop) -> Attempt {
  claim if result.outcome is :answered(answers) {
    answers.size == sent.to.size and every index, said in answers {
      if said is :no_such_person(_) {
        @own_reply(index, @cut_off(stop)) is :refused(reply) and 500 <= reply.code <= 599
      }
    }
  }

  // However the message ends, each refusal of an address leads to a block if it should.
  claim if result.outcome is :answered(answers) {
    every index, said in answers {
      own = @own_reply(index, @cut_off(stop))
      (said is :no_such_person(_)) == (@speaker(sent).decide(own, :delivered) is :no_such_person(_))
    }
  }

  // The backup ends nobody's delivery with a refusal, unless that's a 5.1.1 to their own address.
  claim if sent.destination is :backup(_) and result.outcome is :answered(answers) {
    every index, said in answers {
      if said is :no_such_person(_) | :refused(_) {
        @own_reply(index, @cut_off(stop)).says_unknown_user()
      }
    }
  }

  // It's no outage if the server may have the message, or has refused the relay or the sender.
  claim if result.outage is not none {
    stop is :halted(_) | :lost(_)
      and result.outcome is not :turned_away(_)
      and not (@client.has_sent_mail_command and @client.is_sender_refused())
  }

  claim if result.outage is some(failure) {
    failure.replies.size == sent.to.size
      and every index, own in failure.replies { own == @own_reply(index, @cut_off(stop)) }
  }

  (ending, cut_off) = (@ending(stop), @cut_off(stop))
  replies = List.filled_by(sent.to.size, index => @own_reply(index, cut_off))
  outcome = @outcome(ending, replies, @speaker(sent))
  if ending is :broken(why) and @is_outage(stop) {
    return Attempt { outcome, outage: Outage { why, replies } }
  }

  Attempt { outcome }
}

fn Dialogue.speaker(self, sent: Letter) -> Speaker {
  Speaker { is_backup: sent.destination is :backup(_), has_given_up_tls: @has_given_up_tls }
}

// A refusal that the connection ended partway through. It counts as far as it came.
fn Dialogue.cut_off(self, stop: Stop) -> Reply? {
  if stop is :lost(_) | :canceled | :unanswered(_) { @last_words.unfinished() } else { none }
}

fn Dialogue.ending(self, stop: Stop) -> Ending {
  // A refusal of one address is that recipient's own, and ends nothing for the others.
  if @cut_off(stop) is some(reply) and @client.stage() is not :recipients { return :refused(reply) }

  match stop {
    :halted(:failed(:refused)) => :refused(@last_reply())
    :halted(_) => :broken(@last_words.add_latest_to("the server's reply made no sense"))
    :lost(why) => :broken(why)
    :canceled => :interrupted
    :answered(:sent | :partly_sent) => :delivered
    :answered(step) | :unwritten(_, step) if @is_refusal(step) => :refused(@last_reply())
    :answered(_) => :unanswered(@last_words.add_latest_to("the server's answer made no sense"))
    :unanswered(why) | :unwritten(why, _) => :unanswered(why)
  }
}

fn Dialogue.last_reply(self) -> Reply {
  Reply { code: @client.code, text: @client.last_reply_text }
}

fn Dialogue.own_reply(self, index: Size, cut_off: Reply?) -> OwnReply {
  // A yes is never taken for a refusal.
  claim if @client.recipient_status(index) is :refused(200..=299, _) { result is not :refused(_) }

  match @client.recipient_status(index) {
    :no_reply if cut_off is some(reply) and @is_being_answered(index) => :refused(reply)
    :no_reply => :missing
    :accepted => :accepted
    // The client doesn't know every positive code, but the server will deliver to them all the
    // same. If it got no further than RCPT, though, the ending is another address's refusal.
    :refused(200..=299, _) if @client.stage() is not :recipients => :accepted
    // The first code is the server's. In the second, the client may have turned a 552 into a 452.
    :refused(code, _) => {
      refusal = @client.refusals.first_where(each => each.index == index) else {
        panic("the client keeps each refusal")
      }

      reply = Reply { code, text: refusal.text }
      if 200 <= code <= 299 { :unusual_yes(reply) } else { :refused(reply) }
    }
  }
}

// Whether a recipient who has no reply yet is the one that the next is for.
fn Dialogue.is_being_answered(self, index: Size) -> Bool {
  @client.stage() is :recipients
    and (index == 0 or @client.recipient_status(index - 1) is not :no_reply)
}

fn Dialogue.outcome(self, ending: Ending, replies: [OwnReply], speaker: Speaker) -> Outcome {
  // Whatever happens before MAIL says nothing about the message, even with a 5xx code.
  if not @client.has_sent_mail_command {
    if @last_words.quote() is some(quoted) { return :turned_away(quoted) }
    match ending {
      :refused(reply) => return :turned_away(reply.line())
      :broken(why) => return :unreachable(why)
      :delivered | :unanswered(_) | :interrupted => {}
    }
  }

  has_reached_data = @client.stage() is :data | :body | :end_of_data | :closed
  taken = if has_reached_data { replies.count(own => own is :accepted) } else { 0 }
  :answered(replies.map(own => speaker.decide(own, ending, taken)))
}

// Whether a connection that broke lets the backup have the batch. It doesn't if it broke on top of
// a refusal, other than a whole one of an address.
fn Dialogue.is_outage(self, stop: Stop) -> Bool {
  if @last_words.unfinished() is not none or @last_words.is_refusal_next() { return false }
  if not @client.has_sent_mail_command { return @last_words.quote() is none }

  // From MAIL on, a reply that can't be read is a "try later".
  stop is :lost(_) and not @client.is_sender_refused()
}

// A refusal may be due to the connection: it may be used up, or lack the TLS that a new one would
// try again.
pub fn Dialogue.is_worth_keeping(self, answers: [Answer]) -> Bool {
  if answers.any(said => said is :accepted) { return true }

  answers.all(said => said is :no_such_person(_))
    and @client.can_send_again()
    and not @has_given_up_tls
}

// Whether the server offered TLS, and then couldn't provide it. That may only show in the first
// exchange after the handshake. A 421, or any refusal that came over TLS, just turns the relay
// away.
pub fn Dialogue.has_failed_at_tls(self) -> Bool {
  match @client.stage() {
    :start_tls => @last_words.first_code() != 421
    :hello => @is_secured and @last_words.first_code() is none
    else => false
  }
}

// Whether the server refused to begin another message. A 421 only closes an idle connection.
pub fn Dialogue.has_refused_reset(self) -> Bool {
  @is_resetting() and @last_words.first_code() is some(code) and code != 421
}
