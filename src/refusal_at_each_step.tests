// A domain's refusal is never lost, and the backup is no way round it, at whatever step it comes
// and whatever then becomes of the connection.
import server/scenarios { becomes_true, wait }
import ./backup_scene { backup_lines, configure, configure_without_home, domain_up }
import ./fake_server {
  Action, FakeServers, Objection, Point, Servers, choose_pipelining, delivered_to, offer_tls,
  reports,
}
import ./scene { blocked_listing, idle_at_full_speed, start_worker, status, submit, with_relay }

with scenarios, Servers = FakeServers.new()

// What becomes of the connection after a refusal, or partway through it.
type Sequel = hang_up | silence | nonsense | closing | cut_in_line | cut_between_lines

fn Sequel.after(self, reply: Str) -> Action {
  match self {
    :hang_up => :say_and_drop(reply)
    :silence => :say_and_stall(reply)
    :nonsense => :say("{reply}\r\nwhat?")
    :closing => :say_and_drop("{reply}\r\n421 4.7.0 Closing")
    :cut_in_line => :begin_and_drop(reply)
    :cut_between_lines => :say_and_drop("{reply[..3]}-{reply[4..]}")
  }
}

test "a domain's refusal counts and is quoted, at any step and whatever follows it" (
  said: Objection,
  has_pipelining: Bool,
) {
  set_time_limit(300s)
  (step, sequel) = (each(Point.all.filter(point => point.is_for_ann())), each(Sequel.all))
  with_relay(() => {
    configure_without_home(domain_up)
    if step is not :hello { choose_pipelining(has_pipelining) }
    worker = start_worker()
    if step is :reset {
      _ = submit("receipt", "Earlier", ["bo@a.test"])
      wait(1s)
      Servers.script("greeting", :drop)
    }

    Servers.script(step.key, sequel.after(said.reply))
    _ = submit("receipt", "Paid", ["ann@a.test"])
    for _ in 0..200 {
      if worker.stderr().contains(said.reply) { break }
      wait(2s)
    }

    // A refusal that was cut off might have gone on to blame something else.
    is_whole = sequel is not :cut_in_line | :cut_between_lines
    is_blocked =
      step is :first_recipient and (said is :unknown or (said is :plain_no | :null_mx and is_whole))
    verdict = if step.is_before_mail {
      "unavailable"
    } else if said is :later {
      "deferred"
    } else if is_blocked {
      "refused and blocked"
    } else {
      "refused"
    }

    expect worker.stderr().contains("{verdict}: \"{said.reply}")
    expect status().contains("one per") == (step.is_before_mail or said is :later)
    expect blocked_listing().is_empty() != is_blocked
      and Servers.times_heard("backup greeting") == 0
  })
}

test "a refusal from the domain stands, and slows it" {
  with_relay(() => {
    configure(domain_up)
    (point, reply) = each(
      ("greeting", "421 4.7.0 Too busy"),
      ("greeting", "554 No service"),
      ("RCPT ann@a.test", "451 4.7.0 Later"),
      (each("MAIL shop@home.test", "DATA", "."), "421 4.7.0 Closing"),
    )

    Servers.script(point, :say(reply))
    _ = submit("receipt", "Paid", ["ann@a.test"])
    worker = start_worker()
    wait(4s)
    expect delivered_to().is_empty() and status().contains("one per 10ms")
    expect becomes_true(1m, () => delivered_to() == ["ann@a.test"])
    expect Servers.times_heard("backup greeting") == 0 and backup_lines(worker.stderr()).is_empty()
  })
}

test "one of a domain's servers turning the relay away keeps the batch from the backup" {
  with_relay(() => {
    configure(domain_up)
    (busy, ready) = (Action.say("421 4.7.0 Too busy"), Action.say("220 ready"))
    (first, second, is_refused) = each(
      (busy, Action.drop, true),
      (Action.drop, busy, true),
      (busy, ready, true),
      (Action.drop, Action.drop, false),
      (Action.drop, ready, false),
    )

    for action in [first, second] { Servers.script("greeting", action) }
    Servers.script("DATA", :drop)
    _ = submit("receipt", "Paid", ["ann@published.test"])
    _ = start_worker()
    wait(1s)
    expect Servers.times_heard("greeting") == 2
    expect Servers.times_heard("backup greeting") == if is_refused { 0 } else { 1 }
  })
}

test "a refusal stands even if the connection breaks on top of it, or it can't be read" {
  with_relay(() => {
    configure(domain_up)
    too_long = "550 {"x".repeat(3000)}"
    (point, reply) = each(
      ("EHLO", "554 5.7.1 Go away"),
      ("MAIL shop@home.test", "451 4.7.0 Later"),
      (each("greeting", "MAIL shop@home.test", "RCPT bo@a.test", "DATA"), "451-4.7.0 There's more"),
      (each("greeting", "RCPT ann@a.test"), too_long),
      ("greeting", "220 ready\r\n421 4.7.0 Too busy"),
    )

    Servers.script(point, :say_and_drop(reply))
    _ = submit("receipt", "Paid", ["ann@a.test", "bo@a.test"])
    _ = start_worker()
    wait(1s)
    expect Servers.times_heard("backup greeting") == 0 and delivered_to().is_empty()
    expect becomes_true(1m, () => delivered_to() == ["ann@a.test", "bo@a.test"])
  })
}

test "a refusal of the sender fails the delivery, even if the server then hangs up" {
  with_relay(() => {
    configure(domain_up)
    choose_pipelining(each(true, false))
    Servers.script("MAIL shop@home.test", :say_and_drop("550 5.7.1 Sender refused"))
    _ = submit("receipt", "Paid", ["ann@a.test"])
    worker = start_worker()
    wait(2s)
    expect worker.stderr().contains(`refused: "550 5.7.1 Sender refused"`)
    expect reports() is [report] and report.text.contains("ann@a.test: 550 5.7.1 Sender refused")
    expect status() == idle_at_full_speed and Servers.times_heard("backup greeting") == 0
  })
}

test "greylisting of the sender counts as that, even if the server then hangs up" {
  with_relay(() => {
    configure(domain_up)
    for _ in 0..2 {
      Servers.script("MAIL shop@home.test", :say_and_drop("451 4.7.1 Greylisted"))
    }

    _ = submit("receipt", "Paid", ["ann@a.test"])
    worker = start_worker()
    wait(70s)
    expect worker.stderr().count(`deferred: "451 4.7.1 Greylisted"`) == 2
    expect status().contains("one per 10ms") and Servers.times_heard("backup greeting") == 0
  })
}

test "a refusal of an earlier message's sender doesn't keep the next from the backup" {
  with_relay(() => {
    configure(domain_up)
    Servers.script("MAIL shop@home.test", :say("451 4.7.0 Later"))
    Servers.script("MAIL shop@home.test", :drop)
    _ = submit("receipt", "Paid", ["ann@a.test"])
    _ = start_worker()
    wait(10s)
    _ = submit("receipt", "Paid", ["bo@a.test"])
    expect becomes_true(1s, () => delivered_to() == ["bo@a.test"])
    expect Servers.times_heard("greeting") == 2 and Servers.offered_to_backup() == ["bo@a.test"]
  })
}

test "a refusal is quoted even if another connection then takes the mail" {
  with_relay(() => {
    configure(domain_up)
    (point, reply) = (each("greeting", "STARTTLS", "RSET"), "451 4.7.0 Not now")
    if point == "STARTTLS" { offer_tls() }
    Servers.script(point, :say(reply))
    worker = start_worker()
    for to in ["ann@published.test", "bo@published.test"] {
      _ = submit("receipt", "Paid", [to])
      wait(1s)
    }

    expect delivered_to().size == 2 and Servers.times_heard("backup greeting") == 0
    expect worker.stderr().count(reply) == 1 and status() == idle_at_full_speed
  })
}

test "a refusal that's too long to read, or comes out of turn, is quoted as a try later" {
  with_relay(() => {
    configure(domain_up)
    Servers.script(
      each("EHLO", "MAIL shop@home.test"),
      :say_and_drop(each("554 5.7.1 No {"x".repeat(3000)}", "250 ok\r\n554 5.7.1 No")),
    )

    choose_pipelining(false)
    _ = submit("receipt", "Paid", ["ann@a.test"])
    worker = start_worker()
    wait(1s)
    expect worker.stderr().contains("554 5.7.1 No") and status().contains("one per 10ms")
    expect Servers.times_heard("backup greeting") == 0
  })
}
