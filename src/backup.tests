// When a batch goes to the backup, and who in it is offered.
import tasks
import server/scenarios { becomes_true, run_command, wait, write_file }
import ./backup_scene { backup_down, backup_lines, configure, domain_down, domain_up, write_config }
import ./fake_server {
  Action, Delivery, FakeServers, Servers, choose_pipelining, delivered_to, reports,
}
import ./scene {
  blocked_listing, idle_at_full_speed, listen, run_worker, send_everything, start_worker, status,
  submit, with_relay,
}

with scenarios, Servers = FakeServers.new()

test "the config may name a backup" {
  with_relay(() => {
    write_config(
      each(
        `"backup": "127.0.0.1:1"`,
        `"backup": "mail.backup.test:2525", "routes": {"a.test": "127.0.0.1:1"}`,
        `"backup": null`,
      )
    )

    ran = run_command("{run_worker} --until-empty")
    expect ran.exit_code == 0 and ran.stdout == ""
  })
}

test "a backup that isn't HOST:PORT is named, and the worker doesn't start" {
  with_relay(() => {
    value = each(`"mail.spare.test"`, `""`, `"127.0.0.1:70000"`, "2525", `["127.0.0.1:1"]`)
    write_config("\"backup\": {value}")
    ran = run_command("{run_worker} --until-empty")
    expect ran.exit_code == 1 and ran.stdout == "" and ran.stderr.contains("backup")
  })
}

test "a domain that's down gets its mail through the backup, and directly once it's up" {
  with_relay(() => {
    configure(domain_down)
    readers = List.filled_by(1000, number => "user{number}@a.test")
    _ = submit("newsletter", "News", readers.map(each => each[..]))
    worker = start_worker()
    expect becomes_true(1s, () => delivered_to().size == 1000)
    wait(1s)
    expect delivered_to().sorted() == readers.sorted() and status() == idle_at_full_speed
    expect Servers.deliveries()
      .all(each => each.sender == "shop@home.test" and each.text == "Subject: News\n\nHi there.\n")
    expect Servers.times_heard("backup .") == 10 and Servers.times_heard("backup greeting") == 3

    line = Text(`"a.test": using the backup: "connection refused"`)
    expect backup_lines(worker.stderr()) == List.filled(10, line)

    listener = listen(domain_down)
    tasks.cancel_when(
      () => {
        _ = submit("receipt", "Paid", ["ann@a.test"])
        expect becomes_true(1s, () => delivered_to().has("ann@a.test"))
      },
      () => fake_server.serve(listener),
    )

    expect Servers.times_heard(".") == 1 and not Servers.offered_to_backup().has("ann@a.test")
  })
}

test "a server that hangs up or says nothing before MAIL can't be reached" {
  with_relay(() => {
    configure(domain_up)
    Servers.script(
      each("greeting", "EHLO"),
      each(Action.drop, Action.slowly(1h), Action.say("what?")),
    )
    _ = submit("receipt", "Paid", ["ann@a.test"])
    send_everything()
    expect delivered_to() == ["ann@a.test"] and Servers.times_heard("backup .") == 1
    expect Servers.times_heard("greeting") == 1 and status() == idle_at_full_speed
  })
}

test "mail waits while neither server can be reached, and goes once either can" {
  with_relay(() => {
    configure(domain_down, backup_down)
    _ = submit("receipt", "Paid", ["ann@a.test"])
    worker = start_worker()
    wait(5s)
    expect status().contains("1 queued") and status().contains("full")
    expect backup_lines(worker.stderr()).size == 2  // It was tried at once, and after 2 s.

    listener = listen(each(domain_down, backup_down))
    tasks.cancel_when(
      () => {
        expect becomes_true(2s, () => delivered_to() == ["ann@a.test"])
      },
      () => fake_server.serve(listener),
    )
  })
}

test "the backup gets mail whose servers can't be looked up, or have private addresses" {
  with_relay(() => {
    (to, resolver) = each(("di@b.test", 1), ("di@broken.test", 53), ("di@private.test", 53))
    configure(domain_up, resolver: resolver)
    _ = submit("receipt", "Paid", [to])
    _ = start_worker()
    expect becomes_true(1s, () => delivered_to() == [to] and Servers.offered_to_backup() == [to])
  })
}

test "mail for a domain that doesn't exist, or takes none, fails at once" {
  with_relay(() => {
    configure(domain_up)
    _ = submit("receipt", "Paid", [each("di@b.test", "di@null.test")])
    _ = start_worker()
    expect becomes_true(1s, () => reports().size == 1)
    expect Servers.times_heard("backup greeting") == 0
  })
}

test "a report goes to the backup too, with no sender" {
  with_relay(() => {
    write_config(`"backup": "127.0.0.1:2600"`)
    Servers.script("backup RCPT ann@a.test", :say("550 5.1.1 No such user"))
    _ = submit("receipt", "Paid", ["ann@a.test"])
    send_everything()
    expect reports() is [Delivery { to: "shop@home.test", .. }]
    expect Servers.times_heard("backup MAIL ") == 1

    // The two domains shared a connection.
    expect Servers.times_heard("backup greeting") == 1
  })
}

test "a relay that's stopping doesn't turn to the backup" {
  with_relay(() => {
    Servers.script(each("greeting", "DATA"), :slowly(1m))
    configure(domain_up)
    _ = submit("receipt", "Paid", ["ann@a.test"])
    worker = start_worker()
    wait(1s)
    worker.signal(:term)
    expect worker.wait_for_exit(5s) == 0 and backup_lines(worker.stderr()).is_empty()
    expect Servers.times_heard("backup greeting") == 0 and status().contains("1 queued")
  })
}

test "when the connection breaks, the backup is offered those who weren't refused" {
  with_relay(() => {
    configure(domain_up)
    choose_pipelining(each(true, false))
    Servers.script("RCPT bo@a.test", :say("550 5.1.1 No such user"))
    Servers.script("DATA", each(Action.slowly(1h), Action.pause_and_drop))
    _ = submit("receipt", "Paid", ["ann@a.test", "bo@a.test", "cy@a.test"])
    send_everything()
    expect Servers.offered_to_backup() == ["ann@a.test", "cy@a.test"]
    expect delivered_to() == ["ann@a.test", "cy@a.test", "shop@home.test"]
    expect blocked_listing() == "bo@a.test 550 5.1.1 No such user\n"
      and status() == idle_at_full_speed

    [report] = reports() else panic("there should be one report")
    expect report.text.count("@a.test: ") == 1 and report.text.contains("bo@a.test: 550")
  })
}

test "the backup gets the whole message at once, wherever a new or reused connection breaks" {
  with_relay(() => {
    configure(domain_up)
    worker = start_worker()
    if each(false, true) {
      Servers.script("RCPT di@a.test", :say("550 5.1.1 No such user"))
      write_file("letter", "Subject: Earlier\n")
      _ = run_command(
        "--spool spool submit --from shop@null.test --kind receipt --to di@a.test letter"
      )
      wait(1s)
    }

    Servers.script(
      each("MAIL shop@home.test", "RCPT ann@a.test", "RCPT bo@a.test", "DATA", "body"),
      :drop,
    )
    text = "Subject: Large\n\n" + "{"x".repeat(999)}\n".repeat(1000)
    command = "--spool spool submit --from shop@home.test --kind receipt"
    _ = run_command("{command} --to ann@a.test --to bo@a.test", input: text)
    expect becomes_true(1s, () => delivered_to() == ["ann@a.test", "bo@a.test"])
    expect Servers.deliveries().all(each => each.text == text)
    expect Servers.times_heard("greeting") == 1 and Servers.times_heard("backup .") == 1
    expect backup_lines(worker.stderr()).size == 1
    wait(1s)
    expect status() == idle_at_full_speed
  })
}

test "somebody who was deferred before the connection broke waits, and slows the domain" {
  with_relay(() => {
    configure(domain_up)
    Servers.script("RCPT ann@a.test", :say("451 4.7.0 Later"))
    Servers.script("RCPT bo@a.test", each(Action.say("299 fine"), Action.say("250 ok")))
    Servers.script(each("RCPT cy@a.test", "DATA"), :pause_and_drop)
    _ = submit("receipt", "Paid", ["ann@a.test", "bo@a.test", "cy@a.test"])
    _ = start_worker()
    wait(59s)
    expect delivered_to() == ["bo@a.test", "cy@a.test"] and status().contains("one per 10ms")
    expect becomes_true(3s, () => delivered_to().has("ann@a.test"))
    expect Servers.offered_to_backup() == ["bo@a.test", "cy@a.test"]
  })
}

test "those who were too many for the domain go there at once, if the backup takes the others" {
  with_relay(() => {
    configure(domain_up)
    Servers.limit_recipients(2, "452 4.5.3 Too many recipients")
    Servers.script("DATA", :pause_and_drop)
    is_taken = each(true, false)
    if not is_taken { Servers.script("backup .", :say("554 5.7.1 No")) }
    _ = submit("receipt", "Paid", ["ann@a.test", "bo@a.test", "cy@a.test"])
    _ = start_worker()
    wait(5s)
    expect Servers.offered_to_backup() == ["ann@a.test", "bo@a.test"]
    if is_taken {
      expect delivered_to().size == 3 and status() == idle_at_full_speed
    } else {
      expect delivered_to().is_empty() and status().contains("one per 10ms")
    }
  })
}

test "a message that the domain may have isn't offered to the backup" {
  with_relay(() => {
    configure(domain_up)
    Servers.script(".", each(Action.accept_and_drop, Action.drop, Action.slowly(11m)))
    _ = submit("receipt", "Paid", ["ann@a.test"])
    send_everything()
    expect Servers.times_heard("backup greeting") == 0
    expect reports() is [report] and report.text.contains("wasn't confirmed")
  })
}

test "if the backup fails after a broken connection, the batch is deferred and isn't tried again" {
  with_relay(() => {
    configure(domain_up)
    Servers.script("RCPT bo@a.test", :say("550 5.1.1 No such user"))
    Servers.script("DATA", :pause_and_drop)
    (point, action) =
      each(("greeting", Action.say("554 No")), ("EHLO", Action.drop), ("DATA", Action.drop))
    Servers.script("backup {point}", action)
    _ = submit("receipt", "Paid", ["ann@a.test", "bo@a.test"])
    _ = start_worker()
    wait(59s)
    expect Servers.times_heard("backup greeting") == 1 and delivered_to().is_empty()
    expect blocked_listing().starts_with("bo@a.test ") and status().contains("one per 10ms")
    expect becomes_true(3s, () => delivered_to().has("ann@a.test"))
  })
}

test "a kill while the backup has the message gives no second copy, and loses nobody else" {
  with_relay(() => {
    configure(domain_up)
    Servers.script("RCPT ann@a.test", :say("451 4.7.0 Later"))
    Servers.script("DATA", :pause_and_drop)
    Servers.script("backup .", :slowly(10s))
    _ = submit("receipt", "Paid", ["ann@a.test", "bo@a.test"])
    worker = start_worker()
    wait(5s)
    worker.signal(:kill)
    wait(10s)
    send_everything()
    expect delivered_to() == ["bo@a.test", "ann@a.test", "shop@home.test"]
    expect reports()[0].text.count("@a.test: ") == 1 and reports()[0].text.contains("bo@a.test: ")
  })
}
