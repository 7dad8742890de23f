// What "too many recipients" leads to. session.tests draws the replies that mean it.
import server/scenarios { becomes_true, start_command, wait }
import ./fake_server {
  FakeServers, Point, Servers, choose_pipelining, delivered_to, only_report, reports,
}
import ./scene {
  blocked_addresses, idle_at_full_speed, run_worker, start_worker, status, submit, with_relay,
}

with scenarios, Servers = FakeServers.new()

test "a server that takes 50 recipients on a message gets them all at once" {
  set_time_limit(120s)
  reply = each(
    "550 5.5.3 Too many recipients",
    "452 too many recipients",
    "552 Too many recipients",
    "452 4.5.3 limit reached",
  )

  with_relay(() => {
    Servers.limit_recipients(50, reply)
    readers = List.filled_by(2000, number => "user{number}@a.test")
    _ = submit("newsletter", "News", readers.map(reader => reader[..]))
    expect start_command("{run_worker} --until-empty").wait_for_exit(4s) == 0
    expect blocked_addresses().is_empty() and status() == idle_at_full_speed
    expect delivered_to().sorted() == readers.sorted()
  })
}

test "too many recipients is a try later, if the message reached nobody" {
  with_relay(() => {
    Servers.script("RCPT bo@a.test", :say("550 5.5.3 Too many recipients"))
    _ = submit("receipt", "Paid", ["bo@a.test"])
    worker = start_worker()
    wait(10s)
    expect blocked_addresses().is_empty() and status().contains("one per 10ms")
    expect worker.stderr().contains(`deferred: "550 5.5.3 Too many recipients"`)
    expect becomes_true(1m, () => delivered_to() == ["bo@a.test"])
  })
}

test "a server that refuses any message for more than 20 gets them all at once" {
  set_time_limit(120s)
  reply = each("550 5.5.3 Too many recipients", "452 4.5.3 Try fewer", "554 too many recipients")
  point = each(".", "DATA")
  with_relay(() => {
    Servers.limit_recipients_at(point, 20, reply)
    readers = List.filled_by(2000, number => "user{number}@a.test")
    _ = submit("newsletter", "News", readers.map(reader => reader[..]))
    expect start_command("{run_worker} --until-empty").wait_for_exit(4s) == 0
    expect blocked_addresses().is_empty()
      and status() == idle_at_full_speed
      and reports().is_empty()
    expect delivered_to().sorted() == readers.sorted()
    expect Servers.times_heard("too many") < 20
  })
}

test "an unknown address keeps its own answer when the rest are too many" {
  with_relay(() => {
    Servers.script("RCPT gone@a.test", :say("550 5.1.1 No such user"))
    Servers.limit_recipients_at(each(".", "DATA"), 1, "550 5.5.3 Too many recipients")
    _ = submit("receipt", "Paid", ["ann@a.test", "bo@a.test", "gone@a.test"])
    expect start_command("{run_worker} --until-empty").wait_for_exit(4s) == 0
    expect delivered_to().sorted() == ["ann@a.test", "bo@a.test", "shop@home.test"]
    expect Servers.times_heard("RCPT gone@a.test") == 1 and blocked_addresses() == ["gone@a.test"]
    expect only_report().count("@a.test") == 1 and only_report().contains("gone@a.test: 550 5.1.1")
  })
}

test "too many recipients is a try later, if the server had accepted only one" {
  with_relay(() => {
    Servers.script(each(".", "DATA"), :say("550 5.5.3 Too many recipients"))
    _ = submit("receipt", "Paid", ["bo@a.test"])
    worker = start_worker()
    wait(10s)
    expect blocked_addresses().is_empty() and status().contains("one per 10ms")
    expect worker.stderr().contains(`deferred: "550 5.5.3 Too many recipients"`)
    expect becomes_true(1m, () => delivered_to() == ["bo@a.test"])
  })
}

table TooMany | reply: Str {
  temporary   | "452 4.5.3 limit reached"
  permanent   | "550 5.5.3 limit reached"
  no_room     | "552 5.5.3 limit reached"
  in_words    | "451 Too Many Recipients"
  for_policy  | "554-5.7.1 Sorry\r\n554 5.7.1 too many recipients"
}

type Reader = known | unknown
type Readers = List<Reader> where 1 <= it.size <= 12
type Limit = Int where 1 <= it <= 4

type LatePoint = Point where it is :start_of_data | :end_of_data

test "however a batch is split, each reader gets one copy or is reported, and none waits" (
  readers: Readers,
  limit: Limit?,
  late_limits: List<(LatePoint, Limit)>,
  too_many: TooMany,
  has_pipelining: Bool,
) {
  with_relay(() => {
    choose_pipelining(has_pipelining)
    if limit is some(count) { Servers.limit_recipients(count, too_many.reply) }
    for (step, count) in late_limits {
      Servers.limit_recipients_at(step.key, count, too_many.reply)
    }

    to = List.filled_by(readers.size, index => "{readers[index]}{index}@a.test")
    unknown = to.filter(each => each.starts_with("unknown"))
    for each in unknown { Servers.script("RCPT {each}", :say("550 5.1.1 who?")) }

    _ = submit("newsletter", "News", to.map(each => each[..]))
    expect start_command("{run_worker} --until-empty").wait_for_exit(4s) == 0
    expect blocked_addresses() == unknown.sorted() and status() == idle_at_full_speed
    for each in to {
      expect delivered_to().count(other => other == each) == if unknown.has(each) { 0 } else { 1 }
    }

    expect if unknown.is_empty() {
      reports().is_empty()
    } else {
      to.all(each => only_report().contains(" {each}: ") == unknown.has(each))
    }
  })
}
