// What a server's refusal of a recipient leads to, as the relay's users see it.
import server/scenarios { becomes_true, start_command, wait }
import ./fake_server { FakeServers, Point, Servers, choose_pipelining, delivered_to, reports }
import ./scene {
  blocked_addresses, idle_at_full_speed, run_worker, send_everything, start_worker, status, submit,
  with_relay,
}

with scenarios, Servers = FakeServers.new()

// The one report, without the line breaks that its encoding added.
fn only_report() -> Text {
  [report] = reports() else panic("there should be one report")
  report.text.replace("=\n", "")
}

test "a refusal for the sender, the relay or a full mailbox fails that delivery alone" {
  reply = each(
    "550 5.1.0 <news@home.test>: Sender address rejected: User unknown",
    "554 Service unavailable; Client host [192.0.2.1] blocked using a block list",
    "550-Verification failed\r\n550-No such user here\r\n550 Sender verify failed",
    "550 Sender verify failed",
    "550 JunkMail rejected - 192.0.2.1 is in an RBL",
    "550 Mailbox is full",
  )

  with_relay(() => {
    Servers.script("RCPT bo@a.test", :say(reply))
    _ = submit("newsletter", "News", ["ann@a.test", "bo@a.test"])
    send_everything()
    expect blocked_addresses().is_empty()
    expect delivered_to() == ["ann@a.test", "shop@home.test"]
    expect only_report().contains("refused for these addresses:\n  bo@a.test: {reply[..3]} ")

    _ = submit("receipt", "Paid", ["bo@a.test"])
    send_everything()
    expect delivered_to().last() == "bo@a.test"
  })
}

test "a refusal of the address itself blocks it" {
  with_relay(() => {
    unknown = "550 5.1.1 <bo@a.test>: Recipient address rejected: User unknown"
    Servers.script("RCPT bo@a.test", :say("{unknown} in relay recipient table"))
    Servers.script("RCPT fuller@a.test", :say("550 <fuller@a.test> No such user here"))
    Servers.script("RCPT cy@a.test", :say("550 5.4.1 Recipient address rejected: Access denied"))
    _ = submit("newsletter", "News", ["ann@a.test", "bo@a.test", "fuller@a.test", "cy@a.test"])
    send_everything()
    expect blocked_addresses() == ["bo@a.test", "cy@a.test", "fuller@a.test"]
  })
}

test "a server that takes 50 recipients on a message gets them all at once" {
  set_time_limit(120s)
  reply = each(
    "550 5.5.3 Too many recipients",
    "452 too many recipients",
    "552 Too many recipients",
    "452 4.5.3 limit reached",
  )

  with_relay(() => {
    Servers.limit_recipients(50, reply)
    readers = List.filled_by(2000, number => "user{number}@a.test")
    _ = submit("newsletter", "News", readers.map(reader => reader[..]))
    expect start_command("{run_worker} --until-empty").wait_for_exit(4s) == 0
    expect blocked_addresses().is_empty() and status() == idle_at_full_speed
    expect delivered_to().sorted() == readers.sorted()
  })
}

test "too many recipients is a try later, if the message reached nobody" {
  with_relay(() => {
    Servers.script("RCPT bo@a.test", :say("550 5.5.3 Too many recipients"))
    _ = submit("receipt", "Paid", ["bo@a.test"])
    worker = start_worker()
    wait(10s)
    expect blocked_addresses().is_empty() and status().contains("one per 10ms")
    expect worker.stderr().contains(`deferred: "550 5.5.3 Too many recipients"`)
    expect becomes_true(1m, () => delivered_to() == ["bo@a.test"])
  })
}

test "a server that refuses any message for more than 20 gets them all at once" {
  set_time_limit(120s)
  reply = each("550 5.5.3 Too many recipients", "452 4.5.3 Try fewer", "554 too many recipients")
  point = each(".", "DATA")
  with_relay(() => {
    Servers.limit_recipients_at(point, 20, reply)
    readers = List.filled_by(2000, number => "user{number}@a.test")
    _ = submit("newsletter", "News", readers.map(reader => reader[..]))
    expect start_command("{run_worker} --until-empty").wait_for_exit(4s) == 0
    expect blocked_addresses().is_empty()
      and status() == idle_at_full_speed
      and reports().is_empty()
    expect delivered_to().sorted() == readers.sorted()
    expect Servers.times_heard("too many") < 20
  })
}

test "an unknown address keeps its own answer when the rest are too many" {
  with_relay(() => {
    Servers.script("RCPT gone@a.test", :say("550 5.1.1 No such user"))
    Servers.limit_recipients_at(each(".", "DATA"), 1, "550 5.5.3 Too many recipients")
    _ = submit("receipt", "Paid", ["ann@a.test", "bo@a.test", "gone@a.test"])
    expect start_command("{run_worker} --until-empty").wait_for_exit(4s) == 0
    expect delivered_to().sorted() == ["ann@a.test", "bo@a.test", "shop@home.test"]
    expect Servers.times_heard("RCPT gone@a.test") == 1 and blocked_addresses() == ["gone@a.test"]
    expect only_report().count("@a.test") == 1 and only_report().contains("gone@a.test: 550 5.1.1")
  })
}

test "too many recipients is a try later, if the server had accepted only one" {
  with_relay(() => {
    Servers.script(each(".", "DATA"), :say("550 5.5.3 Too many recipients"))
    _ = submit("receipt", "Paid", ["bo@a.test"])
    worker = start_worker()
    wait(10s)
    expect blocked_addresses().is_empty() and status().contains("one per 10ms")
    expect worker.stderr().contains(`deferred: "550 5.5.3 Too many recipients"`)
    expect becomes_true(1m, () => delivered_to() == ["bo@a.test"])
  })
}

table TooMany | reply: Str {
  temporary   | "452 4.5.3 limit reached"
  permanent   | "550 5.5.3 limit reached"
  no_room     | "552 5.5.3 limit reached"
  in_words    | "451 Too Many Recipients"
  for_policy  | "554-5.7.1 Sorry\r\n554 5.7.1 too many recipients"
}

type Reader = known | unknown
type Readers = List<Reader> where 1 <= it.size <= 12
type Limit = Int where 1 <= it <= 4

type LatePoint = Point where it is :start_of_data | :end_of_data

test "however a batch is split, each reader gets one copy or is reported, and none waits" (
  readers: Readers,
  limit: Limit?,
  late_limits: List<(LatePoint, Limit)>,
  too_many: TooMany,
  has_pipelining: Bool,
) {
  with_relay(() => {
    choose_pipelining(has_pipelining)
    if limit is some(count) { Servers.limit_recipients(count, too_many.reply) }
    for (step, count) in late_limits {
      Servers.limit_recipients_at(step.key, count, too_many.reply)
    }

    to = List.filled_by(readers.size, index => "{readers[index]}{index}@a.test")
    unknown = to.filter(each => each.starts_with("unknown"))
    for each in unknown { Servers.script("RCPT {each}", :say("550 5.1.1 who?")) }

    _ = submit("newsletter", "News", to.map(each => each[..]))
    expect start_command("{run_worker} --until-empty").wait_for_exit(4s) == 0
    expect blocked_addresses() == unknown.sorted() and status() == idle_at_full_speed
    for each in to {
      expect delivered_to().count(other => other == each) == if unknown.has(each) { 0 } else { 1 }
    }

    expect if unknown.is_empty() {
      reports().is_empty()
    } else {
      to.all(each => only_report().contains(" {each}: ") == unknown.has(each))
    }
  })
}

test "a 552 fails at once and is quoted as it was sent, wherever the address stands" {
  reply = each("552 5.2.2 Mailbox full", "552 Mailbox full", "552 5.3.4 Message too big")
  var to: List<Str> = ["full1@a.test", "full2@a.test"]
  to.insert(each(0..=2), "ann@a.test")
  with_relay(() => {
    for full in ["full1@a.test", "full2@a.test"] { Servers.script("RCPT {full}", :say(reply)) }
    _ = submit("newsletter", "News", to)
    worker = start_worker()
    wait(2s)
    expect worker.stderr().count("refused: \"{reply}\"") == 2
    expect only_report().contains("  full1@a.test: {reply}\n  full2@a.test: {reply}\n")
    expect blocked_addresses().is_empty() and status() == idle_at_full_speed
    expect to.all(each => Servers.times_heard("RCPT {each}") == 1)
  })
}

test "a domain that greylists after the message is slowed, but not stalled" {
  with_relay(() => {
    for _ in 0..12 { Servers.script(".", :say("451 4.7.1 Greylisted")) }
    for number in 0..12 {
      _ = submit("receipt", "Order {number}", ["user{number}@a.test"])
    }

    _ = start_worker()
    wait(55s)
    expect status().contains("one per 10ms")
    expect becomes_true(10s, () => delivered_to().size == 12)
  })
}

test "a newsletter gets past greylisting that only says to try again later" {
  set_time_limit(120s)
  with_relay(() => {
    readers = List.filled_by(2000, number => "user{number}@a.test")
    for to in readers {
      Servers.script("RCPT {to}", :say("451 4.7.1 Try again later"))
    }

    _ = submit("newsletter", "News", readers.map(reader => reader[..]))
    expect start_command("{run_worker} --until-empty").wait_for_exit(2m) == 0
    expect delivered_to().sorted() == readers.sorted()
  })
}

test "the same words with other codes slow a domain further each time" {
  reply = each(
    "451 4.7.0 Try again later",
    "421 4.7.1 Try again later",
    "451 4.7.500 Server busy. Please try again later",
  )

  with_relay(() => {
    for _ in 0..2 { Servers.script("RCPT ann@a.test", :say(reply)) }
    _ = submit("receipt", "Paid", ["ann@a.test"])
    _ = start_worker()
    wait(70s)
    expect status().contains("one per 20ms")
  })
}
