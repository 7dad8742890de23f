// When a connection is reused, and when it's closed or replaced.
import server/scenarios { becomes_true, start_command, wait }
import ./backup_scene { configure, configure_without_home, domain_down, domain_up }
import ./fake_server {
  Action, FakeServers, MessagePoint, Objection, Said, Servers, choose_pipelining, delivered_to,
  reports,
}
import ./scene { run_worker, start_worker, submit, with_relay }

with scenarios, Servers = FakeServers.new()

test "many messages share a domain's three connections, which close once they're idle" {
  with_relay(() => {
    for number in 0..20 {
      _ = submit("receipt", "Order {number}", ["user{number}@a.test"])
    }

    _ = start_worker()
    wait(30s)
    expect delivered_to().size == 20 and Servers.times_heard("greeting") == 3
    expect Servers.times_heard("QUIT") == 0
    wait(31s)
    expect Servers.times_heard("QUIT") == 3
  })
}

test "a connection is closed after a refusal, and the next mail gets a new one" {
  with_relay(() => {
    Servers.script(each("MAIL shop@home.test", "RCPT ann@a.test", "."), :say("451 later"))
    _ = submit("receipt", "Paid", ["ann@a.test"])
    _ = start_worker()
    wait(10s)
    expect Servers.times_heard("QUIT") == 1
    _ = submit("receipt", "Paid", ["bo@a.test"])
    expect becomes_true(1s, () => delivered_to() == ["bo@a.test"])
    expect Servers.times_heard("greeting") == 2
  })
}

test "a connection that died while it was idle is replaced, without slowing the domain" {
  with_relay(() => {
    Servers.script("RSET", each(Action.drop, Action.say("421 idle"), Action.slowly(1h)))
    _ = submit("receipt", "Paid", ["ann@a.test"])
    worker = start_worker()
    wait(10s)
    _ = submit("receipt", "Paid", ["bo@a.test"])
    expect becomes_true(21s, () => delivered_to() == ["ann@a.test", "bo@a.test"])
    expect worker.stderr()
      .lines()
      .all(line => line.starts_with("journal:") or line.ends_with("accepted"))
  })
}

test "an idle connection that was closed isn't a failure, at the domain or at the backup" {
  with_relay(() => {
    (port, prefix) = each((domain_up, ""), (domain_down, "backup "))
    configure(port)
    Servers.script("{prefix}RSET", each(Action.drop, Action.say("421 idle")))
    _ = submit("receipt", "Paid", ["ann@a.test"])
    _ = start_worker()
    wait(10s)
    _ = submit("receipt", "Paid", ["bo@a.test"])
    expect becomes_true(1s, () => delivered_to() == ["ann@a.test", "bo@a.test"])
    expect Servers.times_heard("{prefix}greeting") == 2 and Servers.times_heard("{prefix}.") == 2
  })
}

type Sayings = List<Said> where 1 <= it.size <= 3

test "a connection is kept just if it delivered to somebody, or nobody in the batch exists" (
  sayings: Sayings,
  objection: (MessagePoint, Objection)?,
  is_backup: Bool,
  has_pipelining: Bool,
) {
  is_delivered = objection is none and sayings.has(:yes)
  are_all_unknown = objection is not some((:sender, _))
    and sayings.all(said => said is :unknown or (said is :plain_no | :null_mx and not is_backup))

  with_relay(() => {
    (port, prefix) = if is_backup { (domain_down, "backup ") } else { (domain_up, "") }
    configure_without_home(port)
    choose_pipelining(has_pipelining, prefix)
    if objection is some((step, said)) { Servers.script(prefix + step.key, :say(said.reply)) }
    to = List.filled_by(sayings.size, index => "user{index}@a.test")
    for index, said in sayings { Servers.script("{prefix}RCPT {to[index]}", :say(said.reply)) }

    _ = submit("receipt", "First", to.map(each => each[..]))
    _ = start_worker()
    wait(10s)
    _ = submit("receipt", "Second", ["last@a.test"])
    wait(1s)
    expect Servers.times_heard("{prefix}RCPT last@a.test") == 1
    expect Servers.times_heard("{prefix}greeting")
      == if is_delivered or are_all_unknown { 1 } else { 2 }
  })
}

test "a newsletter gets past a server that takes ten messages on each connection" {
  set_time_limit(300s)
  (verb, reply) = each(
    ("MAIL", "451 4.7.0 Too many messages in this session, please reconnect"),
    ("RCPT", "452 4.5.3 Too many recipients in this session"),
  )

  with_relay(() => {
    Servers.limit_messages_at(verb, 10, reply)
    readers = List.filled_by(5000, number => "user{number}@a.test")
    _ = submit("newsletter", "News", readers.map(reader => reader[..]))
    expect start_command("{run_worker} --until-empty").wait_for_exit(5m) == 0
    expect delivered_to().sorted() == readers.sorted()
  })
}

test "a connection that's used up fails only the receipt that finds that out" {
  with_relay(() => {
    reply = "552 4.3.1 Session size exceeds fixed maximum session size"
    Servers.limit_messages_at("MAIL", 10, reply)
    _ = start_worker()
    for number in 1..=30 {
      _ = submit("receipt", "Paid", ["user{number}@a.test"])
      wait(1s)
    }

    expect delivered_to().count(to => to.starts_with("user")) == 28
    [first, second] = reports() else panic("there should be two reports")
    expect first.text.contains("user11@a.test: 552") and second.text.contains("user22@a.test: 552")
  })
}
