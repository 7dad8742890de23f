// One SMTP connection, and the sending of a message over it.
import io
import net
import smtp
import tasks
import ./address { Address }
import ./answer { Answer, Ending, OwnReply, Reply, Speaker }
import ./attempt { Attempt }
import ./config { Hostname }
import ./last_words { LastWords }
import ./outage { Outage }
import ./outcome { Outcome }
import ./routing { Server }
import ./spool { Stored }

// These are from RFC 5321, 4.5.3.2.
const reply_timeout = 5m
const final_reply_timeout = 10m

// A firewall may have forgotten an idle connection, and a new one is quicker than waiting for that.
const reset_timeout = 20s

// A message and who to offer it to.
pub data Letter { sender: Address?, to: List<Address>, stored: Stored, is_for_backup: Bool = false }

pub type Session {
  server: Server,
  connection: net.Conn,
  client: smtp.Client,
  has_given_up_tls: Bool,  // The server offered it, but it failed on the previous connection.
  outgoing: List<u8> = [],
  last_words: LastWords = LastWords.new(),
  cut_off: Reply? = none,  // a refusal that the connection was lost partway through
  is_secured: Bool = false,
  pub readonly is_reusable: Bool = false,
}

// The connection failed or timed out.
data Lost { why: Text }

// Connects, and begins the first message.
pub fn Session.open(
  server: Server,
  hostname: Hostname,
  start_tls: smtp.StartTls,
  letter: Letter,
) -> Session {
  connection = server.connect()
  options = smtp.Options {
    start_tls,
    body_type: :eight_bit_if_offered,
    size: letter.stored.size,
    keep_open: true,
  }

  to = letter.to.map(address.for_smtp)
  client = if letter.sender is some(sender) {
    smtp.Client.new(hostname, address.for_smtp(sender), to, options)
  } else {
    smtp.Client.new_bounce(hostname, to, options)
  }

  Session {
    server,
    connection,
    client: client else panic("the name is valid, and there's a recipient"),
    has_given_up_tls: start_tls is :never,
  }
}

// Begins another message on a session that's reusable.
pub fn Session.begin(edit self, letter: Letter) {
  @last_words = LastWords.new()
  sender = letter.sender.map(address.for_smtp)
  to = letter.to.map(address.for_smtp)
  step = @client.start_next_message(sender, to, letter.stored.size, false, edit @outgoing)
  if step is not :need_input { panic("the session is reusable") }
}

pub fn Session.quit(take self) {
  @client.quit(edit @outgoing)
  tasks.limit_waits(1s, () => @flush()) catch _ {}  // Nothing depends on the server hearing it.
  Net.shutdown(@connection)
}

// Ends a session that isn't reusable. It only says goodbye if the server is waiting for a command.
pub fn Session.close(take self) {
  if @client.can_send_again() { return @quit() }

  // The client is still waiting for the replies that `hear` left unread.
  if @client.is_sender_refused() {
    @outgoing = copy "QUIT\r\n".bytes
    @quit()
  }
}

// Sends the letter that was last begun. Just before the dot that completes the message,
// it calls `hand_over` with the indexes of the recipients who will get it. If that fails, or the
// file can't be read, nobody gets the message.
pub fn Session.send<E>(edit self, letter: Letter, hand_over: fn([Size]) fails E) -> Attempt {
  claim if succeeds and result.outcome is :answered(answers) {
    answers.size == letter.to.size and every index, said in answers {
      if said is :no_such_person(_) {
        @own_reply(index) is :refused(reply) and 500 <= reply.code <= 599
      }
    }
  }

  // However the message ends, each refusal of an address leads to a block if it should.
  claim if succeeds and result.outcome is :answered(answers) {
    every index, said in answers {
      (said is :no_such_person(_))
        == (@speaker(letter).decide(@own_reply(index), :delivered) is :no_such_person(_))
    }
  }

  // The backup ends nobody's delivery with a refusal, unless that's a 5.1.1 to their own address.
  claim if succeeds and letter.is_for_backup and result.outcome is :answered(answers) {
    every index, said in answers {
      if said is :no_such_person(_) | :refused(_) { @own_reply(index).says_unknown_user() }
    }
  }

  // A connection may be used up, so it's only kept if it has just shown that it works.
  claim if succeeds and @is_reusable {
    result.outcome is :answered(answers)
      and (answers.any(said => said is :accepted)
        or answers.all(said => said is :no_such_person(_)))
  }

  // It's no outage if the server may have the message, or has refused the relay or the sender.
  claim if succeeds and result.outage is not none {
    smtp.Client.end_data never called
      and result.outcome is not :turned_away(_)
      and not (@client.has_sent_mail_command and @client.is_sender_refused())
  }

  claim if succeeds and result.outage is some(failure) {
    failure.replies.size == letter.to.size
      and every index, own in failure.replies { own == @own_reply(index) }
  }

  var is_lost = false
  ending = @converse(letter, hand_over) catch Lost(lost) {
    is_lost = true
    @unfinished_refusal()
      else if tasks.is_canceled() { Ending.interrupted } else { Ending.broken(lost.why) }
  }

  outcome = @outcome(ending, letter)
  @is_reusable = outcome is :answered(answers) and @is_worth_keeping(answers)
  Attempt { outcome, outage: @outage_after(ending, is_lost, letter) }
}

fn Session.outcome(self, ending: Ending, letter: Letter) -> Outcome {
  // Whatever happens before MAIL says nothing about the message, even with a 5xx code.
  if not @client.has_sent_mail_command {
    if @quote_refusals() is some(quoted) { return :turned_away(quoted) }
    match ending {
      :refused(reply) => return :turned_away(reply.line())
      :broken(why) => return :unreachable(why)
      :delivered | :unanswered(_) | :interrupted => {}
    }
  }

  has_reached_data = @client.stage() is :data | :body | :end_of_data | :closed
  taken = if has_reached_data { @accepted_indexes(letter).size } else { 0 }
  speaker = @speaker(letter)
  :answered(
    List.filled_by(letter.to.size, index => speaker.decide(@own_reply(index), ending, taken))
  )
}

// A refusal may be due to the connection: it may be used up, or lack the TLS that a new one would
// try again.
fn Session.is_worth_keeping(self, answers: [Answer]) -> Bool {
  if answers.any(said => said is :accepted) { return true }

  answers.all(said => said is :no_such_person(_))
    and @client.can_send_again()
    and not @has_given_up_tls
}

fn Session.outage_after(self, ending: Ending, is_lost: Bool, letter: Letter) -> Outage? {
  :broken(why) = ending else return none
  if @was_refusing() { return none }

  // From MAIL on, a reply that can't be read is a "try later".
  if @client.has_sent_mail_command and not is_lost { return none }
  Outage { why, replies: List.filled_by(letter.to.size, index => @own_reply(index)) }
}

// Whether the connection broke on top of a refusal, other than a whole one of an address.
fn Session.was_refusing(self) -> Bool {
  if @cut_off is not none or @last_words.is_refusal_next() { return true }
  if @client.has_sent_mail_command {
    @client.is_sender_refused()
  } else {
    @quote_refusals() is not none
  }
}

// Call this when the connection is lost. A refusal counts even if the server didn't finish it, and
// ends the transaction unless it was for one address.
fn Session.unfinished_refusal(edit self) -> Ending? {
  @cut_off = @last_words.refusals().first_where(reply => reply.is_cut_off)
  if @client.stage() is :recipients { return none }
  :refused(try @cut_off)
}

// There may be two worth quoting, since the client answers a refusal of EHLO with HELO.
fn Session.quote_refusals(self) -> Text? {
  refusals = @last_words.refusals()
  (first, last) = ((try refusals.first()).line(), (try refusals.last()).line())
  if first == last { first } else { "{first}, and then {last}" }
}

fn Session.speaker(self, letter: Letter) -> Speaker {
  Speaker { is_backup: letter.is_for_backup, has_given_up_tls: @has_given_up_tls }
}

fn Session.converse<E>(edit self, letter: Letter, hand_over: fn([Size]) fails E) -> Ending {
  var step = @exchange(reply_timeout)
  if step is :start_tls { step = @start_tls() }
  if step is not :send_body { return @refusal(step) }

  @write_body(letter) catch Lost(lost) { return @parting_refusal() else fail lost }
  if @early_reply() is some(early) { return @refusal(early) }

  // From here on a shutdown waits, since giving up would leave the delivery unconfirmed.
  tasks.uncanceled(forever, () => {
    hand_over(@accepted_indexes(letter))
    @complete_message()
  })
}

fn Session.start_tls(edit self) -> smtp.Step {
  if not @server.secure(@connection) { fail Lost { why: "the TLS handshake failed" } }
  @is_secured = true
  _ = @client.confirm_tls(edit @outgoing)
  @exchange(reply_timeout)
}

// Whether the server offered TLS, and then couldn't provide it. That may only show in the first
// exchange after the handshake. A 421, or any refusal that came over TLS, just turns the relay
// away.
pub fn Session.has_failed_at_tls(self) -> Bool {
  match @client.stage() {
    :start_tls => @refusal_code() != 421
    :hello => @is_secured and @refusal_code() is none
    else => false
  }
}

// Whether the server refused to begin another message. A 421 only closes an idle connection.
pub fn Session.has_refused_reset(self) -> Bool {
  @client.stage() is :reset and @refusal_code() is some(code) and code != 421
}

fn Session.refusal_code(self) -> Int? { @last_words.refusals().first()?.code }

fn Session.write_body(edit self, letter: Letter) {
  letter.stored.file.read_with(at: letter.stored.start, chunk => {
    if not @client.write_data(chunk, edit @outgoing) { panic("the server has asked for the body") }
    @flush()
  }) catch io.Error { reason: :canceled, .. } {
    fail Lost { why: "the relay is stopping" }
  }
}

// Sees whether the server gave up during the body. Until the dot is sent, that's safe to retry.
fn Session.early_reply(edit self) -> smtp.Step? {
  var input = List<u8>()
  :ok(count) = Net.read_some(@connection, edit input, 4096)
    else fail Lost { why: "the server closed the connection" }

  if count == 0 { return none }
  step = @hear(input)
  if step is :need_input { @exchange(reply_timeout) } else { step }
}

// A server that stopped taking the message may have said why first.
fn Session.parting_refusal(edit self) -> Ending? {
  step = tasks.limit_waits(1s, () => @read_replies()) catch Lost(_) { return @unfinished_refusal() }
  if step is :failed(:refused) and 400 <= @client.code <= 599 {
    :refused(@last_reply())
  } else {
    none
  }
}

fn Session.complete_message(edit self) -> Ending {
  _ = @client.end_data(edit @outgoing)
  @flush() catch lost { return @parting_refusal() else :unanswered(lost.why) }
  step = @exchange(final_reply_timeout) catch lost {
    return @unfinished_refusal() else :unanswered(lost.why)
  }

  match step {
    :sent | :partly_sent => :delivered
    :failed(:refused) if 400 <= @client.code <= 599 => :refused(@last_reply())
    else => :unanswered(@with_refusal("the server's answer made no sense"))
  }
}

fn Session.refusal(self, step: smtp.Step) -> Ending {
  if step is :failed(:refused) {
    :refused(@last_reply())
  } else {
    :broken(@with_refusal("the server's reply made no sense"))
  }
}

// A refusal that was too long to read, or came out of turn, is still quoted.
fn Session.with_refusal(self, why: Str) -> Text {
  if @last_words.refusals().last() is some(reply) {
    "{why}, at or after {reply.line()}"
  } else {
    why
  }
}

fn Session.last_reply(self) -> Reply { Reply { code: @client.code, text: @client.last_reply_text } }

fn Session.accepted_indexes(self, letter: Letter) -> List<Size> {
  var indexes = List<Size>()
  for index in 0..letter.to.size {
    if @own_reply(index) is :accepted { indexes.push(index) }
  }

  indexes
}

fn Session.own_reply(self, index: Size) -> OwnReply {
  // A yes is never taken for a refusal.
  claim if @client.recipient_status(index) is :refused(200..=299, _) { result is not :refused(_) }

  match @client.recipient_status(index) {
    :no_reply if @cut_off is some(reply) and @is_being_answered(index) => :refused(reply)
    :no_reply => :missing
    :accepted => :accepted
    // The client doesn't know every positive code, but the server will deliver to them all the
    // same. If it got no further than RCPT, though, the ending is another address's refusal.
    :refused(200..=299, _) if @client.stage() is not :recipients => :accepted
    // The first code is the server's. In the second, the client may have turned a 552 into a 452.
    :refused(code, _) => {
      refusal = @client.refusals.first_where(each => each.index == index) else {
        panic("the client keeps each refusal")
      }

      reply = Reply { code, text: refusal.text }
      if 200 <= code <= 299 { :unusual_yes(reply) } else { :refused(reply) }
    }
  }
}

// Whether a recipient who has no reply yet is the one that the next is for.
fn Session.is_being_answered(self, index: Size) -> Bool {
  @client.stage() is :recipients
    and (index == 0 or @client.recipient_status(index - 1) is not :no_reply)
}

// Trades commands and replies until the client needs something else.
fn Session.exchange(edit self, timeout: Duration) -> smtp.Step {
  loop {
    @flush()
    limit = if @client.stage() is :reset { reset_timeout } else { timeout }
    step = tasks.limit_waits(limit, () => @read_replies())
    if step is not :need_input { return step }
  }
}

fn Session.read_replies(edit self) -> smtp.Step {
  loop {
    input = @connection.next() catch e { fail Lost { why: "{e}" } }
    bytes = input else fail Lost { why: "the server closed the connection" }
    step = @hear(bytes)
    if step is not :need_input or not @outgoing.is_empty() { return step }
  }
}

// A refusal of MAIL ends the exchange at once. The client would wait for the replies to the
// commands that it had pipelined, and forget the refusal if they made no sense.
fn Session.hear(edit self, bytes: [u8]) -> smtp.Step {
  var rest = bytes
  while @client.stage() is :sender
      and @last_words.is_refusal_next(rest)
      and rest.find('\n') is some(end) {
    step = @pass_to_client(rest[..end + 1])
    if @client.is_sender_refused() { return :failed(:refused) }
    if step is not :need_input { return step }
    rest = rest[end + 1..]
  }

  @pass_to_client(rest)
}

fn Session.pass_to_client(edit self, bytes: [u8]) -> smtp.Step {
  @last_words.add(bytes)
  @client.read(bytes, edit @outgoing)
}

fn Session.flush(edit self) {
  if @outgoing.is_empty() { return }
  @connection.add(replace(edit @outgoing, [])) catch e { fail Lost { why: "{e}" } }
}
