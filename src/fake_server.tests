// Receiving mail servers for the tests. They accept everything, unless a test scripts a reply.
import net
import streams
import tasks

// The steps of a conversation, in which shop writes to ann and bo, and then to cy.
pub table Point    | key: Str              | is_before_mail: Bool {
  greeting         | "greeting"            | true
  hello            | "EHLO"                | true
  reset            | "RSET"                | true
  sender           | "MAIL shop@home.test" | false
  first_recipient  | "RCPT ann@a.test"     | false
  second_recipient | "RCPT bo@a.test"      | false
  next_message     | "RCPT cy@a.test"      | false
  start_of_data    | "DATA"                | false
  end_of_data      | "."                   | false
}

// Whether a message for ann alone comes to this step.
pub fn Point.is_for_ann(self) -> Bool { self is not :second_recipient | :next_message }

// A reply here is to the message, and so to everyone in the batch.
pub type MessagePoint = Point where it is :sender | :start_of_data | :end_of_data

// Replies for the tests to draw from.
pub table Said | reply: Str {
  yes          | "250 ok"
  later        | "451 4.7.0 Later"
  unknown      | "550 5.1.1 No such user"
  policy       | "554 5.7.1 Not allowed"
  plain_no     | "550 Unrouteable address"
  null_mx      | "556 5.1.10 Null MX"
}

pub type Objection = Said where it is not :yes

// What a server does at some point of the conversation.
pub type Action =
  | say(Text)
  | drop
  | pause_and_drop  // The simulated network loses the latest replies at a plain `drop`.
  | say_and_drop(Text)
  | begin_and_drop(Text)  // The line isn't ended.
  | say_and_stall(Text)
  | accept_and_drop
  | slowly(Duration)

pub data Delivery { sender: Text, to: Text, text: Text }

// How many recipients or messages a server takes, and what it says to the rest.
data Limit { count: Size, reply: Text }

pub type FakeServers {
  // The keys are "greeting", "body", ".", and a command's verb and any address, as in
  // "RCPT ann@a.test". After a reply at "body", a server can stall at "rest of body". The backup's
  // keys have "backup " in front.
  scripts: Map<Text, Deque<Action>> = Map(),
  limit: Limit? = none,
  late_limits: Map<Text, Limit> = Map(),  // At "DATA" or ".", these refuse the whole message.
  allowances: Map<Text, Limit> = Map(),   // of messages on a connection, by the verb that refuses
  heard: List<Text> = [],
  inboxes: List<Delivery> = [],
}

pub shared port Servers = FakeServers {
  script,
  limit_recipients,
  usual_rcpt_reply,
  limit_recipients_at,
  late_refusal,
  limit_messages_at,
  spent_reply,
  action_at,
  times_heard,
  offered_to_backup,
  deliver,
  deliveries,
}

pub fn FakeServers.new() -> FakeServers { FakeServers {} }

// Each call scripts one more time that a server reaches this point.
fn FakeServers.script(edit self, point: Str, action: Action) {
  @scripts.get_or_insert(point, Deque()).push_back(action)
}

fn FakeServers.limit_recipients(edit self, count: Size, reply: Str) {
  @limit = Limit { count, reply }
}

fn FakeServers.usual_rcpt_reply(self, taken: Size) -> Text {
  if @limit is some(limit) and taken >= limit.count { limit.reply } else { "250 ok" }
}

fn FakeServers.limit_recipients_at(edit self, point: Str, count: Size, reply: Str) {
  @late_limits[point] = Limit { count, reply }
}

fn FakeServers.late_refusal(edit self, point: Str, taken: Size) -> Text? {
  limit = try @late_limits.get(point)
  if taken <= limit.count { return none }
  @heard.push("too many")
  limit.reply
}

fn FakeServers.limit_messages_at(edit self, verb: Str, count: Size, reply: Str) {
  @allowances[verb] = Limit { count, reply }
}

fn FakeServers.spent_reply(self, verb: Str, messages: Size) -> Text? {
  allowance = try @allowances.get(verb)
  if messages >= allowance.count { allowance.reply } else { none }
}

fn FakeServers.action_at(edit self, point: Str) -> Action? {
  @heard.push(point)
  edit script = try @scripts.get(point)
  script.pop_front()
}

fn FakeServers.times_heard(self, point: Str) -> Int { @heard.count(each => each == point) }

fn FakeServers.offered_to_backup(self) -> List<Text> {
  @heard.filter_map(each => each.strip_prefix("backup RCPT ").map(to => Text(to)))
}

fn FakeServers.deliver(edit self, delivery: Delivery) {
  expect not @inboxes.has(delivery)  // Nobody ever gets a message twice.
  @inboxes.push(delivery)
}

fn FakeServers.deliveries(self) -> List<Delivery> { @inboxes }

// Who has been sent a message, in order.
pub fn delivered_to() -> List<Text> { Servers.deliveries().map(each => each.to) }

pub fn reports() -> List<Delivery> { Servers.deliveries().filter(each => each.sender == "") }

// The one report, without the line breaks that its encoding added.
pub fn only_report() -> Text {
  [report] = reports() else panic("there should be one report")
  report.text.replace("=\n", "")
}

// This is for the next connection. Without pipelining, the client waits for each reply, and may
// stop offering addresses after a refusal.
pub fn choose_pipelining(is_offered: Bool, prefix: Str = "") {
  if not is_offered { Servers.script("{prefix}EHLO", :say("250 hello")) }
}

// This is for the next connection too.
pub fn offer_tls(prefix: Str = "") {
  Servers.script("{prefix}EHLO", :say("250-hello\r\n250 STARTTLS"))
}

// `prefix` goes in front of each of this server's points.
pub fn serve(listener: net.Conn, prefix: Str = "") {
  tasks.workers(() => listener.next_client(), client => converse(client, prefix) catch _ {})
}

data HungUp {}

fn hang_up_after(client: net.Conn, last_words: Str) -> Text? {
  client.add(last_words)
  _ = tasks.sleep(100ms)
  fail HungUp {}
}

// Returns the reply for this point, or none if the server should accept and then hang up.
fn reply_at(client: net.Conn, point: Str, usual: Str) -> Text? {
  match Servers.action_at(point) {
    none => usual
    some(:say(reply)) => reply
    some(:drop) => fail HungUp {}
    some(:pause_and_drop) => hang_up_after(client, "")
    some(:say_and_drop(reply)) => hang_up_after(client, "{reply}\r\n")
    some(:begin_and_drop(words)) => hang_up_after(client, words)
    some(:say_and_stall(reply)) => {
      client.add("{reply}\r\n")
      _ = tasks.sleep(1h)
      fail HungUp {}
    }
    some(:accept_and_drop) => none
    some(:slowly(delay)) => {
      _ = tasks.sleep(delay)
      usual
    }
  }
}

// Replies, and returns whether the reply was a positive one.
fn respond(client: net.Conn, point: Str, usual: Str) -> Bool {
  reply = reply_at(client, point, usual) else fail HungUp {}
  client.add("{reply}\r\n")
  if reply.starts_with("421") { _ = hang_up_after(client, "") }
  reply[0] is '2' | '3'
}

fn read_line(client: net.Conn, edit lines: streams.LineReader) -> Text {
  if not client.next_line(edit lines) { fail HungUp {} }
  lines.line().utf8_lossy()
}

fn converse(client: net.Conn, prefix: Str) {
  var lines = streams.LineReader.new(10_000), sender: Text? = none, to = List<Text>()
  var messages: Size = 0
  _ = respond(client, "{prefix}greeting", "220 ready")
  loop {
    line = read_line(client, edit lines)
    address = (line.cut('<').1 else "").cut('>').0
    verb = line.cut(' ').0
    if Servers.spent_reply("{prefix}{verb}", messages) is some(refusal) {
      client.add("{refusal}\r\n")
      continue
    }

    match verb {
      "EHLO" => _ = respond(client, "{prefix}EHLO", "250-hello\r\n250 PIPELINING")
      "MAIL" => if respond(client, "{prefix}MAIL {address}", "250 ok") { sender = address }
      "RCPT" if sender is not none => {
        if respond(client, "{prefix}RCPT {address}", Servers.usual_rcpt_reply(to.size)) {
          to.push(address)
        }
      }
      "DATA" if sender is some(from) and not to.is_empty() => {
        usual = Servers.late_refusal("{prefix}DATA", to.size) else "354 go"
        if respond(client, "{prefix}DATA", usual) {
          receive_message(client, prefix, edit lines, from, to)
          messages += 1
        }
      }
      "RSET" => if respond(client, "{prefix}RSET", "250 ok") { (sender, to) = (none, []) }
      // Its TLS is broken.
      "STARTTLS" => if respond(client, "{prefix}STARTTLS", "220 go") { fail HungUp {} }
      "QUIT" => _ = respond(client, "{prefix}QUIT", "221 bye")
      else => client.add("503 5.5.1 out of order\r\n")
    }
  }
}

fn receive_message(
  client: net.Conn,
  prefix: Str,
  edit lines: streams.LineReader,
  sender: Str,
  to: [Text],
) {
  var text = ""
  loop {
    line = read_line(client, edit lines)
    if line == "." { break }
    action = if text.is_empty() { Servers.action_at("{prefix}body") } else { none }
    if action is some(:drop) { fail HungUp {} }
    if action is some(:say(early)) {
      client.add("{early}\r\n")
      _ = reply_at(client, "{prefix}rest of body", "")
    }

    text.add("{line.trim_prefix(".")}\n")
  }

  reply =
    reply_at(client, "{prefix}.", Servers.late_refusal("{prefix}.", to.size) else "250 queued")
  if (reply else "250").starts_with("2") {
    for each in to { Servers.deliver(Delivery { sender, to: each, text }) }
  }

  client.add("{reply else fail HungUp {}}\r\n")
}
