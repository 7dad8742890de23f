// One SMTP connection, and the sending of a message over it. This is the socket work, and
// dialogue.stet says what the replies come to.
import io
import net
import smtp
import tasks
import ./attempt { Attempt }
import ./config { Hostname }
import ./dialogue { Dialogue, Stop }
import ./letter { Letter }
import ./routing { Server }

// These are from RFC 5321, 4.5.3.2.
const reply_timeout = 5m
const final_reply_timeout = 10m

// A firewall may have forgotten an idle connection, and a new one is quicker than waiting for that.
const reset_timeout = 20s

pub type Session {
  server: Server,
  connection: net.Conn,
  pub readonly dialogue: Dialogue,
  pub readonly is_reusable: Bool = false,
}

// The connection failed or timed out.
data Lost { why: Text }

// Connects, and begins the first message.
pub fn Session.open(
  server: Server,
  hostname: Hostname,
  start_tls: smtp.StartTls,
  letter: Letter,
) -> Session {
  connection = server.connect()
  Session { server, connection, dialogue: Dialogue.new(hostname, start_tls, letter) }
}

// Begins another message on a session that's reusable.
pub fn Session.begin(edit self, letter: Letter) { @dialogue.begin(letter) }

pub fn Session.quit(take self) {
  @dialogue.quit()
  tasks.limit_waits(1s, () => @flush()) catch _ {}  // Nothing depends on the server hearing it.
  Net.shutdown(@connection)
}

// Ends a session that isn't reusable. It only says goodbye if the server is waiting for a command.
pub fn Session.close(take self) {
  if @dialogue.is_server_waiting() { @quit() }
}

// Sends the letter that was last begun. Just before the dot that completes the message,
// it calls `hand_over` with the indexes of the recipients who will get it. If that fails, or the
// file can't be read, nobody gets the message.
pub fn Session.send<E>(edit self, letter: Letter, hand_over: fn([Size]) fails E) -> Attempt {
  // All that's proved of `conclude` holds here too.
  claim if succeeds {
    last Dialogue.conclude(heard, concluded, _) returned result
      and identical(heard, @dialogue)
      and concluded.to == letter.to
      and concluded.destination == letter.destination
  }

  claim if succeeds and result.outcome is :answered(answers) { answers.size == letter.to.size }

  // A connection may be used up, so it's only kept if it has just shown that it works.
  claim if succeeds and @is_reusable {
    result.outcome is :answered(answers)
      and (answers.any(said => said is :accepted)
        or answers.all(said => said is :no_such_person(_)))
  }

  // It's no outage if the server may have the message, or has refused the relay.
  claim if succeeds and result.outage is not none {
    smtp.Client.end_data never called and result.outcome is not :turned_away(_)
  }

  stop = @converse(letter, hand_over) catch Lost(lost) {
    if tasks.is_canceled() { Stop.canceled } else { Stop.lost(lost.why) }
  }

  attempt = @dialogue.conclude(letter, stop)
  @is_reusable = attempt.outcome is :answered(answers) and @dialogue.is_worth_keeping(answers)
  attempt
}

fn Session.converse<E>(edit self, letter: Letter, hand_over: fn([Size]) fails E) -> Stop {
  var step = @exchange(reply_timeout)
  if step is :start_tls { step = @start_tls() }
  if step is not :send_body { return :halted(step) }

  @write_body(letter) catch Lost(lost) {
    if @parting_reply() is some(parting) and @dialogue.is_refusal(parting) {
      return :halted(parting)
    }

    fail lost
  }

  if @early_reply() is some(early) { return :halted(early) }

  // From here on a shutdown waits, since giving up would leave the delivery unconfirmed.
  tasks.uncanceled(forever, () => {
    hand_over(@dialogue.accepted_indexes(letter))
    @complete_message()
  })
}

fn Session.start_tls(edit self) -> smtp.Step {
  if not @server.secure(@connection) { fail Lost { why: "the TLS handshake failed" } }
  @dialogue.confirm_tls()
  @exchange(reply_timeout)
}

fn Session.write_body(edit self, letter: Letter) {
  letter.stored.file.read_with(at: letter.stored.start, chunk => {
    @dialogue.add_to_body(chunk)
    @flush()
  }) catch io.Error { reason: :canceled, .. } {
    fail Lost { why: "the relay is stopping" }
  }
}

// Sees whether the server gave up during the body. Until the dot is sent, that's safe to retry.
fn Session.early_reply(edit self) -> smtp.Step? {
  var input = List<u8>()
  :ok(count) = Net.read_some(@connection, edit input, 4096)
    else fail Lost { why: "the server closed the connection" }

  if count == 0 { return none }
  step = @dialogue.hear(input)
  if step is :need_input { @exchange(reply_timeout) } else { step }
}

// A server that stopped taking the message may have said why first.
fn Session.parting_reply(edit self) -> smtp.Step? {
  tasks.limit_waits(1s, () => @read_replies()) catch Lost(_) { return none }
}

fn Session.complete_message(edit self) -> Stop {
  @dialogue.end_message()
  @flush() catch lost {
    parting = @parting_reply() else return :unanswered(lost.why)
    return :unwritten(lost.why, parting)
  }

  step = @exchange(final_reply_timeout) catch lost { return :unanswered(lost.why) }
  :answered(step)
}

// Trades commands and replies until the client needs something else.
fn Session.exchange(edit self, timeout: Duration) -> smtp.Step {
  loop {
    @flush()
    limit = if @dialogue.is_resetting() { reset_timeout } else { timeout }
    step = tasks.limit_waits(limit, () => @read_replies())
    if step is not :need_input { return step }
  }
}

fn Session.read_replies(edit self) -> smtp.Step {
  loop {
    input = @connection.next() catch e { fail Lost { why: "{e}" } }
    bytes = input else fail Lost { why: "the server closed the connection" }
    step = @dialogue.hear(bytes)
    if step is not :need_input or @dialogue.has_outgoing() { return step }
  }
}

fn Session.flush(edit self) {
  if not @dialogue.has_outgoing() { return }
  @connection.add(@dialogue.take_outgoing()) catch e { fail Lost { why: "{e}" } }
}
