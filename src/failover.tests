// The backup server, as the relay's users see it.
import tasks
import server/scenarios { becomes_true, run_command, wait, write_file }
import ./backup_scene {
  backup_down, backup_lines, backup_up, configure, configure_without_home, domain_down, domain_up,
  with_server_at, write_config,
}
import ./fake_server {
  Action, Delivery, FakeServers, MessagePoint, Objection, Point, Said, Servers, choose_pipelining,
  delivered_to, offer_tls, reports,
}
import ./scene {
  blocked_listing, idle_at_full_speed, listen, run_worker, send_everything, start_worker, status,
  submit, with_relay,
}

with scenarios, Servers = FakeServers.new()

test "the config may name a backup" {
  with_relay(() => {
    write_config(
      each(
        `"backup": "127.0.0.1:1"`,
        `"backup": "mail.backup.test:2525", "routes": {"a.test": "127.0.0.1:1"}`,
        `"backup": null`,
      )
    )

    ran = run_command("{run_worker} --until-empty")
    expect ran.exit_code == 0 and ran.stdout == ""
  })
}

test "a backup that isn't HOST:PORT is named, and the worker doesn't start" {
  with_relay(() => {
    value = each(`"mail.spare.test"`, `""`, `"127.0.0.1:70000"`, "2525", `["127.0.0.1:1"]`)
    write_config("\"backup\": {value}")
    ran = run_command("{run_worker} --until-empty")
    expect ran.exit_code == 1 and ran.stdout == "" and ran.stderr.contains("backup")
  })
}

test "a domain that's down gets its mail through the backup, and directly once it's up" {
  with_relay(() => {
    configure(domain_down)
    readers = List.filled_by(1000, number => "user{number}@a.test")
    _ = submit("newsletter", "News", readers.map(each => each[..]))
    worker = start_worker()
    expect becomes_true(1s, () => delivered_to().size == 1000)
    wait(1s)
    expect delivered_to().sorted() == readers.sorted() and status() == idle_at_full_speed
    expect Servers.deliveries()
      .all(each => each.sender == "shop@home.test" and each.text == "Subject: News\n\nHi there.\n")
    expect Servers.times_heard("backup .") == 10 and Servers.times_heard("backup greeting") == 3

    line = Text(`"a.test": using the backup: "connection refused"`)
    expect backup_lines(worker.stderr()) == List.filled(10, line)

    listener = listen(domain_down)
    tasks.cancel_when(
      () => {
        _ = submit("receipt", "Paid", ["ann@a.test"])
        expect becomes_true(1s, () => delivered_to().has("ann@a.test"))
      },
      () => fake_server.serve(listener),
    )

    expect Servers.times_heard(".") == 1 and not Servers.offered_to_backup().has("ann@a.test")
  })
}

test "a server that hangs up or says nothing before MAIL can't be reached" {
  with_relay(() => {
    configure(domain_up)
    Servers.script(
      each("greeting", "EHLO"),
      each(Action.drop, Action.slowly(1h), Action.say("what?")),
    )
    _ = submit("receipt", "Paid", ["ann@a.test"])
    send_everything()
    expect delivered_to() == ["ann@a.test"] and Servers.times_heard("backup .") == 1
    expect Servers.times_heard("greeting") == 1 and status() == idle_at_full_speed
  })
}

test "a refusal from the domain stands, and slows it" {
  with_relay(() => {
    configure(domain_up)
    (point, reply) = each(
      ("greeting", "421 4.7.0 Too busy"),
      ("greeting", "554 No service"),
      ("RCPT ann@a.test", "451 4.7.0 Later"),
      (each("MAIL shop@home.test", "DATA", "."), "421 4.7.0 Closing"),
    )

    Servers.script(point, :say(reply))
    _ = submit("receipt", "Paid", ["ann@a.test"])
    worker = start_worker()
    wait(4s)
    expect delivered_to().is_empty() and status().contains("one per 10ms")
    expect becomes_true(1m, () => delivered_to() == ["ann@a.test"])
    expect Servers.times_heard("backup greeting") == 0 and backup_lines(worker.stderr()).is_empty()
  })
}

test "the backup's 5.1.1 and its try later count as the domain's" {
  with_relay(() => {
    configure(domain_down)
    Servers.script("backup RCPT ann@a.test", :say("550 5.1.1 No such user"))
    Servers.script("backup RCPT bo@a.test", :say("451 4.7.0 Later"))
    _ = submit("receipt", "Paid", ["ann@a.test", "bo@a.test"])
    _ = start_worker()
    wait(59s)
    expect blocked_listing() == "ann@a.test 550 5.1.1 No such user\n"
      and status().contains("one per 10ms")
    expect delivered_to().is_empty()
    expect becomes_true(2s, () => delivered_to().has("bo@a.test"))
    expect Servers.offered_to_backup() == ["ann@a.test", "bo@a.test", "bo@a.test"]
  })
}

test "the backup blocks an address with a 5.1.1, and defers one that it refuses otherwise" {
  with_relay(() => {
    configure(domain_down)
    Servers.script("backup RCPT ann@a.test", :say("550 5.1.1 No such user"))
    Servers.script("backup RCPT bo@a.test", :say("550 Unrouteable address"))
    _ = submit("receipt", "Paid", ["ann@a.test", "bo@a.test", "cy@a.test"])
    worker = start_worker()
    wait(1s)
    expect blocked_listing() == "ann@a.test 550 5.1.1 No such user\n"
      and delivered_to() == ["cy@a.test"]
    expect worker.stderr().contains(`deferred: "550 Unrouteable address"`)
    expect status().contains("1 queued") and status().contains("full")

    with_server_at(domain_down, () => {
      wait(58s)
      expect delivered_to() == ["cy@a.test"]
      wait(3s)
    })

    expect delivered_to() == ["cy@a.test", "bo@a.test", "shop@home.test"]
    expect Servers.times_heard("RCPT bo@a.test") == 1
    expect reports()[0].text.count("@a.test: ") == 1 and reports()[0].text.contains("ann@a.test: ")
  })
}

test "a newsletter that the backup won't relay waits for the domain's own server" {
  with_relay(() => {
    configure(domain_down)
    readers = List.filled_by(1000, number => "user{number}@a.test")
    if each(true, false) {
      refusal = "550 SMTP AUTH is required for message submission on port 587"
      for to in readers { Servers.script("backup RCPT {to}", :say(refusal)) }
    } else {
      for _ in 0..10 { Servers.script("backup .", :say("554 5.7.1 No")) }
    }

    _ = submit("newsletter", "News", readers.map(each => each[..]))
    worker = start_worker()
    wait(2s)
    expect blocked_listing().is_empty() and delivered_to().is_empty() and status().contains("full")
    expect worker.stderr().count("deferred: \"55") == 1000

    with_server_at(domain_down, () => wait(61s))
    expect delivered_to().sorted() == readers.sorted() and status() == idle_at_full_speed
    expect Servers.offered_to_backup().size == 1000
  })
}

test "mail waits while neither server can be reached, and goes once either can" {
  with_relay(() => {
    configure(domain_down, backup_down)
    _ = submit("receipt", "Paid", ["ann@a.test"])
    worker = start_worker()
    wait(5s)
    expect status().contains("1 queued") and status().contains("full")
    expect backup_lines(worker.stderr()).size == 2  // It was tried at once, and after 2 s.

    listener = listen(each(domain_down, backup_down))
    tasks.cancel_when(
      () => {
        expect becomes_true(2s, () => delivered_to() == ["ann@a.test"])
      },
      () => fake_server.serve(listener),
    )
  })
}

test "a backup that turns the relay away doesn't slow the domain" {
  with_relay(() => {
    configure(domain_down)
    reply = each("554 No service", "421 4.7.0 Too busy")
    for _ in 0..2 { Servers.script("backup greeting", :say(reply)) }
    _ = submit("receipt", "Paid", ["ann@a.test"])
    worker = start_worker()
    wait(5s)
    expect status().contains("1 queued") and status().contains("full")
    expect Servers.times_heard("backup greeting") == 2 and worker.stderr().contains(reply)
    expect becomes_true(2s, () => delivered_to() == ["ann@a.test"])
  })
}

test "the backup gets mail whose servers can't be looked up, or have private addresses" {
  with_relay(() => {
    (to, resolver) = each(("di@b.test", 1), ("di@broken.test", 53), ("di@private.test", 53))
    configure(domain_up, resolver: resolver)
    _ = submit("receipt", "Paid", [to])
    _ = start_worker()
    expect becomes_true(1s, () => delivered_to() == [to] and Servers.offered_to_backup() == [to])
  })
}

test "mail for a domain that doesn't exist, or takes none, fails at once" {
  with_relay(() => {
    configure(domain_up)
    _ = submit("receipt", "Paid", [each("di@b.test", "di@null.test")])
    _ = start_worker()
    expect becomes_true(1s, () => reports().size == 1)
    expect Servers.times_heard("backup greeting") == 0
  })
}

test "a report goes to the backup too, with no sender" {
  with_relay(() => {
    write_config(`"backup": "127.0.0.1:2600"`)
    Servers.script("backup RCPT ann@a.test", :say("550 5.1.1 No such user"))
    _ = submit("receipt", "Paid", ["ann@a.test"])
    send_everything()
    expect reports() is [Delivery { to: "shop@home.test", .. }]
    expect Servers.times_heard("backup MAIL ") == 1

    // The two domains shared a connection.
    expect Servers.times_heard("backup greeting") == 1
  })
}

test "a relay that's stopping doesn't turn to the backup" {
  with_relay(() => {
    Servers.script(each("greeting", "DATA"), :slowly(1m))
    configure(domain_up)
    _ = submit("receipt", "Paid", ["ann@a.test"])
    worker = start_worker()
    wait(1s)
    worker.signal(:term)
    expect worker.wait_for_exit(5s) == 0 and backup_lines(worker.stderr()).is_empty()
    expect Servers.times_heard("backup greeting") == 0 and status().contains("1 queued")
  })
}

test "when the connection breaks, the backup is offered those who weren't refused" {
  with_relay(() => {
    configure(domain_up)
    choose_pipelining(each(true, false))
    Servers.script("RCPT bo@a.test", :say("550 5.1.1 No such user"))
    Servers.script("DATA", each(Action.slowly(1h), Action.pause_and_drop))
    _ = submit("receipt", "Paid", ["ann@a.test", "bo@a.test", "cy@a.test"])
    send_everything()
    expect Servers.offered_to_backup() == ["ann@a.test", "cy@a.test"]
    expect delivered_to() == ["ann@a.test", "cy@a.test", "shop@home.test"]
    expect blocked_listing() == "bo@a.test 550 5.1.1 No such user\n"
      and status() == idle_at_full_speed

    [report] = reports() else panic("there should be one report")
    expect report.text.count("@a.test: ") == 1 and report.text.contains("bo@a.test: 550")
  })
}

test "the backup gets the whole message at once, wherever a new or reused connection breaks" {
  with_relay(() => {
    configure(domain_up)
    worker = start_worker()
    if each(false, true) {
      Servers.script("RCPT di@a.test", :say("550 5.1.1 No such user"))
      write_file("letter", "Subject: Earlier\n")
      _ = run_command(
        "--spool spool submit --from shop@null.test --kind receipt --to di@a.test letter"
      )
      wait(1s)
    }

    Servers.script(
      each("MAIL shop@home.test", "RCPT ann@a.test", "RCPT bo@a.test", "DATA", "body"),
      :drop,
    )
    text = "Subject: Large\n\n" + "{"x".repeat(999)}\n".repeat(1000)
    command = "--spool spool submit --from shop@home.test --kind receipt"
    _ = run_command("{command} --to ann@a.test --to bo@a.test", input: text)
    expect becomes_true(1s, () => delivered_to() == ["ann@a.test", "bo@a.test"])
    expect Servers.deliveries().all(each => each.text == text)
    expect Servers.times_heard("greeting") == 1 and Servers.times_heard("backup .") == 1
    expect backup_lines(worker.stderr()).size == 1
    wait(1s)
    expect status() == idle_at_full_speed
  })
}

test "somebody who was deferred before the connection broke waits, and slows the domain" {
  with_relay(() => {
    configure(domain_up)
    Servers.script("RCPT ann@a.test", :say("451 4.7.0 Later"))
    Servers.script("RCPT bo@a.test", each(Action.say("299 fine"), Action.say("250 ok")))
    Servers.script(each("RCPT cy@a.test", "DATA"), :pause_and_drop)
    _ = submit("receipt", "Paid", ["ann@a.test", "bo@a.test", "cy@a.test"])
    _ = start_worker()
    wait(59s)
    expect delivered_to() == ["bo@a.test", "cy@a.test"] and status().contains("one per 10ms")
    expect becomes_true(3s, () => delivered_to().has("ann@a.test"))
    expect Servers.offered_to_backup() == ["bo@a.test", "cy@a.test"]
  })
}

test "those who were too many for the domain go there at once, if the backup takes the others" {
  with_relay(() => {
    configure(domain_up)
    Servers.limit_recipients(2, "452 4.5.3 Too many recipients")
    Servers.script("DATA", :pause_and_drop)
    is_taken = each(true, false)
    if not is_taken { Servers.script("backup .", :say("554 5.7.1 No")) }
    _ = submit("receipt", "Paid", ["ann@a.test", "bo@a.test", "cy@a.test"])
    _ = start_worker()
    wait(5s)
    expect Servers.offered_to_backup() == ["ann@a.test", "bo@a.test"]
    if is_taken {
      expect delivered_to().size == 3 and status() == idle_at_full_speed
    } else {
      expect delivered_to().is_empty() and status().contains("one per 10ms")
    }
  })
}

test "a message that the domain may have isn't offered to the backup" {
  with_relay(() => {
    configure(domain_up)
    Servers.script(".", each(Action.accept_and_drop, Action.drop, Action.slowly(11m)))
    _ = submit("receipt", "Paid", ["ann@a.test"])
    send_everything()
    expect Servers.times_heard("backup greeting") == 0
    expect reports() is [report] and report.text.contains("wasn't confirmed")
  })
}

test "if the backup fails after a broken connection, the batch is deferred and isn't tried again" {
  with_relay(() => {
    configure(domain_up)
    Servers.script("RCPT bo@a.test", :say("550 5.1.1 No such user"))
    Servers.script("DATA", :pause_and_drop)
    (point, action) =
      each(("greeting", Action.say("554 No")), ("EHLO", Action.drop), ("DATA", Action.drop))
    Servers.script("backup {point}", action)
    _ = submit("receipt", "Paid", ["ann@a.test", "bo@a.test"])
    _ = start_worker()
    wait(59s)
    expect Servers.times_heard("backup greeting") == 1 and delivered_to().is_empty()
    expect blocked_listing().starts_with("bo@a.test ") and status().contains("one per 10ms")
    expect becomes_true(3s, () => delivered_to().has("ann@a.test"))
  })
}

test "a kill while the backup has the message gives no second copy, and loses nobody else" {
  with_relay(() => {
    configure(domain_up)
    Servers.script("RCPT ann@a.test", :say("451 4.7.0 Later"))
    Servers.script("DATA", :pause_and_drop)
    Servers.script("backup .", :slowly(10s))
    _ = submit("receipt", "Paid", ["ann@a.test", "bo@a.test"])
    worker = start_worker()
    wait(5s)
    worker.signal(:kill)
    wait(10s)
    send_everything()
    expect delivered_to() == ["bo@a.test", "ann@a.test", "shop@home.test"]
    expect reports()[0].text.count("@a.test: ") == 1 and reports()[0].text.contains("bo@a.test: ")
  })
}

test "one of a domain's servers turning the relay away keeps the batch from the backup" {
  with_relay(() => {
    configure(domain_up)
    (busy, ready) = (Action.say("421 4.7.0 Too busy"), Action.say("220 ready"))
    (first, second, is_refused) = each(
      (busy, Action.drop, true),
      (Action.drop, busy, true),
      (busy, ready, true),
      (Action.drop, Action.drop, false),
      (Action.drop, ready, false),
    )

    for action in [first, second] { Servers.script("greeting", action) }
    Servers.script("DATA", :drop)
    _ = submit("receipt", "Paid", ["ann@published.test"])
    _ = start_worker()
    wait(1s)
    expect Servers.times_heard("greeting") == 2
    expect Servers.times_heard("backup greeting") == if is_refused { 0 } else { 1 }
  })
}

test "a refusal stands even if the connection breaks on top of it, or it can't be read" {
  with_relay(() => {
    configure(domain_up)
    too_long = "550 {"x".repeat(3000)}"
    (point, reply) = each(
      ("EHLO", "554 5.7.1 Go away"),
      ("MAIL shop@home.test", "451 4.7.0 Later"),
      (each("greeting", "MAIL shop@home.test", "RCPT bo@a.test", "DATA"), "451-4.7.0 There's more"),
      (each("greeting", "RCPT ann@a.test"), too_long),
      ("greeting", "220 ready\r\n421 4.7.0 Too busy"),
    )

    Servers.script(point, :say_and_drop(reply))
    _ = submit("receipt", "Paid", ["ann@a.test", "bo@a.test"])
    _ = start_worker()
    wait(1s)
    expect Servers.times_heard("backup greeting") == 0 and delivered_to().is_empty()
    expect becomes_true(1m, () => delivered_to() == ["ann@a.test", "bo@a.test"])
  })
}

test "a refusal of the sender fails the delivery, even if the server then hangs up" {
  with_relay(() => {
    configure(domain_up)
    choose_pipelining(each(true, false))
    Servers.script("MAIL shop@home.test", :say_and_drop("550 5.7.1 Sender refused"))
    _ = submit("receipt", "Paid", ["ann@a.test"])
    worker = start_worker()
    wait(2s)
    expect worker.stderr().contains(`refused: "550 5.7.1 Sender refused"`)
    expect reports() is [report] and report.text.contains("ann@a.test: 550 5.7.1 Sender refused")
    expect status() == idle_at_full_speed and Servers.times_heard("backup greeting") == 0
  })
}

test "greylisting of the sender counts as that, even if the server then hangs up" {
  with_relay(() => {
    configure(domain_up)
    for _ in 0..2 {
      Servers.script("MAIL shop@home.test", :say_and_drop("451 4.7.1 Greylisted"))
    }

    _ = submit("receipt", "Paid", ["ann@a.test"])
    worker = start_worker()
    wait(70s)
    expect worker.stderr().count(`deferred: "451 4.7.1 Greylisted"`) == 2
    expect status().contains("one per 10ms") and Servers.times_heard("backup greeting") == 0
  })
}

test "a refusal of an earlier message's sender doesn't keep the next from the backup" {
  with_relay(() => {
    configure(domain_up)
    Servers.script("MAIL shop@home.test", :say("451 4.7.0 Later"))
    Servers.script("MAIL shop@home.test", :drop)
    _ = submit("receipt", "Paid", ["ann@a.test"])
    _ = start_worker()
    wait(10s)
    _ = submit("receipt", "Paid", ["bo@a.test"])
    expect becomes_true(1s, () => delivered_to() == ["bo@a.test"])
    expect Servers.times_heard("greeting") == 2 and Servers.offered_to_backup() == ["bo@a.test"]
  })
}

// What each server says to one address, if it's asked.
data Person { at_domain: Said, at_backup: Said }
type People = List<Person> where 1 <= it.size <= 5

type Fault = down | drops_at_recipient(u8) | drops_at_data
type BackupState = up | down | turns_away | has_size_limit | refuses(MessagePoint, Refusal)

type Refusal = Said where it is not :yes | :later

test "whatever each server says, a batch ends as a plain model of the rules says" (
  people: People,
  fault: Fault,
  backup: BackupState,
  has_pipelining: Bool,
) {
  to = List.filled_by(people.size, index => "user{index}@a.test")

  // The domain answers for this many before it fails.
  heard = match fault {
    :down => 0
    :drops_at_recipient(number) => Int(number) % people.size
    :drops_at_data => people.size
  }

  var offered = List<Text>(), delivered = List<Text>(), failed = List<Text>()
  var listing = "", is_slowed = false
  for index, person in people {
    var said: Said? = none  // If it stays so, they wait without slowing the domain.
    if index < heard and person.at_domain is not :yes {
      said = person.at_domain
    } else if backup is :down | :turns_away {
      if fault is not :down { said = Said.later }
    } else if backup is not :has_size_limit | :refuses(:sender, _) {
      offered.push(to[index])
      if person.at_backup is :later | :unknown or (person.at_backup is :yes and backup is :up) {
        said = person.at_backup
      }
    }

    answer = said else continue
    match answer {
      :yes => delivered.push(to[index])
      :later => is_slowed = true
      :policy => failed.push(to[index])
      :unknown | :plain_no | :null_mx => {
        failed.push(to[index])
        listing.add("{to[index]} {answer.reply}\n")
      }
    }
  }

  with_relay(() => {
    domain_port = if fault is :down { domain_down } else { domain_up }
    configure(domain_port, if backup is :down { backup_down } else { backup_up })
    match backup {
      :up | :down => {}
      :turns_away => Servers.script("backup greeting", :say("554 No service"))
      :has_size_limit => Servers.script("backup EHLO", :say("250-hello\r\n250 SIZE 10"))
      :refuses(step, refusal) => Servers.script("backup {step.key}", :say(refusal.reply))
    }

    choose_pipelining(has_pipelining)
    for index, person in people {
      action = if index < heard {
        Action.say(person.at_domain.reply)
      } else {
        Action.pause_and_drop
      }

      Servers.script("RCPT {to[index]}", action)
      Servers.script("backup RCPT {to[index]}", :say(person.at_backup.reply))
    }

    if fault is :drops_at_data and people.any(person => person.at_domain is :yes) {
      Servers.script("DATA", :pause_and_drop)
    }

    _ = submit("newsletter", "News", to.map(each => each[..]))
    worker = start_worker()
    wait(1s)
    refusals = worker.stderr().lines().filter(line => line.contains(": refused")).join("\n")
    expect to.filter(each => refusals.contains(each)) == failed
    expect Servers.offered_to_backup() == offered
    expect delivered_to().filter(each => each != "shop@home.test") == delivered
    expect blocked_listing() == listing and status().contains("one per") == is_slowed
  })
}

// What becomes of the connection after a refusal, or partway through it.
type Sequel = hang_up | silence | nonsense | closing | cut_in_line | cut_between_lines

fn Sequel.after(self, reply: Str) -> Action {
  match self {
    :hang_up => :say_and_drop(reply)
    :silence => :say_and_stall(reply)
    :nonsense => :say("{reply}\r\nwhat?")
    :closing => :say_and_drop("{reply}\r\n421 4.7.0 Closing")
    :cut_in_line => :begin_and_drop(reply)
    :cut_between_lines => :say_and_drop("{reply[..3]}-{reply[4..]}")
  }
}

test "a domain's refusal counts and is quoted, at any step and whatever follows it" (
  said: Objection,
  has_pipelining: Bool,
) {
  set_time_limit(300s)
  (step, sequel) = (each(Point.all.filter(point => point.is_for_ann())), each(Sequel.all))
  with_relay(() => {
    configure_without_home(domain_up)
    if step is not :hello { choose_pipelining(has_pipelining) }
    worker = start_worker()
    if step is :reset {
      _ = submit("receipt", "Earlier", ["bo@a.test"])
      wait(1s)
      Servers.script("greeting", :drop)
    }

    Servers.script(step.key, sequel.after(said.reply))
    _ = submit("receipt", "Paid", ["ann@a.test"])
    for _ in 0..200 {
      if worker.stderr().contains(said.reply) { break }
      wait(2s)
    }

    // A refusal that was cut off might have gone on to blame something else.
    is_whole = sequel is not :cut_in_line | :cut_between_lines
    is_blocked =
      step is :first_recipient and (said is :unknown or (said is :plain_no | :null_mx and is_whole))
    verdict = if step.is_before_mail {
      "unavailable"
    } else if said is :later {
      "deferred"
    } else if is_blocked {
      "refused and blocked"
    } else {
      "refused"
    }

    expect worker.stderr().contains("{verdict}: \"{said.reply}")
    expect status().contains("one per") == (step.is_before_mail or said is :later)
    expect blocked_listing().is_empty() != is_blocked
      and Servers.times_heard("backup greeting") == 0
  })
}

test "a refusal is quoted even if another connection then takes the mail" {
  with_relay(() => {
    configure(domain_up)
    (point, reply) = (each("greeting", "STARTTLS", "RSET"), "451 4.7.0 Not now")
    if point == "STARTTLS" { offer_tls() }
    Servers.script(point, :say(reply))
    worker = start_worker()
    for to in ["ann@published.test", "bo@published.test"] {
      _ = submit("receipt", "Paid", [to])
      wait(1s)
    }

    expect delivered_to().size == 2 and Servers.times_heard("backup greeting") == 0
    expect worker.stderr().count(reply) == 1 and status() == idle_at_full_speed
  })
}

test "a refusal that's too long to read, or comes out of turn, is quoted as a try later" {
  with_relay(() => {
    configure(domain_up)
    Servers.script(
      each("EHLO", "MAIL shop@home.test"),
      :say_and_drop(each("554 5.7.1 No {"x".repeat(3000)}", "250 ok\r\n554 5.7.1 No")),
    )

    choose_pipelining(false)
    _ = submit("receipt", "Paid", ["ann@a.test"])
    worker = start_worker()
    wait(1s)
    expect worker.stderr().contains("554 5.7.1 No") and status().contains("one per 10ms")
    expect Servers.times_heard("backup greeting") == 0
  })
}
