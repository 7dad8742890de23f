// What the lists do to the mail, as commands change them beside a worker.
import codec
import io
import tasks
import server/scenarios {
  becomes_true, main_host, move_clock, read_file, read_file_bytes, remove_file, run_command, wait,
  write_file,
}
import ./fake_server { FakeServers, Servers, delivered_to, reports }
import ./scene {
  files_in, output_of, run_worker, send_everything, start_worker, submit, with_relay,
}

with scenarios, Servers = FakeServers.new()

const no_such_user = "550 5.1.1 No such user"
const unknown_heading = "There is no such person. These addresses are now blocked:"
const blocked_heading = "These addresses were already blocked, so they weren't tried:"
const unsubscribed_heading = "These addresses have unsubscribed, so they weren't tried:"

// The headings and the names in the one report.
fn reported() -> List<Text> {
  [report] = reports() else panic("there should be one report")
  lines = report.text.lines().filter(line => line.starts_with("The") or line.starts_with("  "))
  lines.map(line => "{line}")
}

fn submit_newsletter(count: Size) -> List<Text> {
  readers = List.filled_by(count, number => "user{number.zero_pad(3)}@a.test")
  _ = submit("newsletter", "News", readers.map(each => each[..]))
  readers
}

test "the unsubscribed get receipts but no newsletters, and the blocked get neither" {
  with_relay(() => {
    _ = output_of("unsubscribe --reason 'clicked the link' ann@a.test cy@a.test")
    _ = output_of("block bo@a.test cy@a.test")
    everyone: List<Str> = ["ann@a.test", "bo@a.test", "cy@a.test", "di@a.test"]
    _ = submit("newsletter", "News", everyone)
    send_everything()
    expect everyone.map(to => Servers.times_heard("RCPT {to}")) == [0, 0, 0, 1]
    expect reported() == [
      blocked_heading,
      "  bo@a.test: by hand",
      "  cy@a.test: by hand",
      unsubscribed_heading,
      "  ann@a.test: clicked the link",
    ]

    _ = submit("receipt", "Paid", everyone)
    send_everything()
    expect delivered_to()[2..] == ["ann@a.test", "di@a.test", "shop@home.test"]
  })
}

test "somebody who is unblocked gets new mail at once, and a new refusal blocks them again" {
  with_relay(() => {
    is_refused_again = each(false, true)
    Servers.script("RCPT ann@a.test", :say(no_such_user))
    _ = submit("receipt", "First", ["ann@a.test"])
    worker = start_worker()
    wait(1s)

    if is_refused_again { Servers.script("RCPT ann@a.test", :say(no_such_user)) }
    _ = output_of("unblock ann@a.test")
    unblocking = read_file_bytes("spool/changes/1") else panic("the worker hasn't looked yet")
    _ = submit("receipt", "Second", ["ann@a.test"])
    wait(1s)
    expect Servers.times_heard("RCPT ann@a.test") == 2 and files_in("changes") == ["last"]

    worker.signal(:kill)
    write_file("spool/changes/1", unblocking)  // A power cut could bring it back.
    listing = output_of("blocked")
    send_everything()
    expect output_of("blocked") == listing

    copies = Servers.deliveries().filter(each => each.to == "ann@a.test").map(each => each.text)
    if is_refused_again {
      expect copies.is_empty() and listing == "ann@a.test {no_such_user}\n"
    } else {
      expect copies == ["Subject: Second\n\nHi there.\n"] and listing == ""
    }
  })
}

test "unsubscribing stops the very next batch, and none that has started" {
  with_relay(() => {
    for _ in 0..3 { Servers.script(".", :slowly(1100ms)) }
    readers = submit_newsletter(1000)
    _ = start_worker()
    wait(1090ms)  // The answers come before the worker next looks at its inbox.
    _ = output_of("unsubscribe {readers[299]} {readers[300]}")
    expect Servers.times_heard(".") == 3 and delivered_to().is_empty()

    wait(1s)
    expect delivered_to().sorted() == ["shop@home.test"] + readers[..300] + readers[301..]
    expect Servers.times_heard("RCPT {readers[300]}") == 0
    expect reported() == [unsubscribed_heading, "  {readers[300]}: by hand"]
  })
}

test "the answer for somebody who was blocked during their batch counts, but they aren't retried" {
  (reply, heading, why) = each(
    ("451 4.7.0 Later", blocked_heading, "by hand"),
    (no_such_user, unknown_heading, no_such_user),
  )

  with_relay(() => {
    Servers.script("MAIL shop@home.test", :slowly(10s))
    Servers.script("RCPT ann@a.test", :say(reply))
    _ = submit("receipt", "Paid", ["ann@a.test"])
    _ = start_worker()
    wait(1s)
    _ = output_of("block ann@a.test")
    wait(2m)
    expect Servers.times_heard("RCPT ann@a.test") == 1
    expect reported() == [heading, "  ann@a.test: {why}"]
    expect output_of("blocked") == "ann@a.test by hand\n" and output_of("unsubscribed") == ""
  })
}

test "a sender who has unsubscribed gets their report, and a blocked one's is kept" {
  with_relay(() => {
    _ = output_of("unsubscribe ann@a.test shop@home.test")
    _ = submit("newsletter", "First", ["ann@a.test"])
    send_everything()
    expect reported() == [unsubscribed_heading, "  ann@a.test: by hand"]

    _ = output_of("block shop@home.test")
    _ = submit("newsletter", "Second", ["ann@a.test"])
    send_everything()
    [id] = files_in("undelivered") else panic("one file should be kept")
    expect read_file("spool/undelivered/{id}") is some(kept) and kept.contains("Subject: Second")
    expect Servers.times_heard("RCPT shop@home.test") == 1
  })
}

test "twenty commands can run at once beside a busy worker, and a kill loses none" {
  with_relay(() => {
    for _ in 0..10 { Servers.script(".", :slowly(10ms)) }
    leavers = copy submit_newsletter(1000)[980..]
    worker = start_worker()
    _ = tasks.map(leavers, leaver => output_of("unsubscribe {leaver}"))
    listing = leavers.map(leaver => "{leaver} by hand\n").join("")
    expect output_of("unsubscribed") == listing

    wait(each(0ms, 15ms, 1s))
    worker.signal(:kill)
    expect output_of("unsubscribed") == listing
    send_everything()
    expect output_of("unsubscribed") == listing
  })
}

test "a command sees every change, even one that a worker is moving into the journal" {
  set_time_limit(120s)
  with_relay(() => {
    send_everything()
    _ = output_of("block ann@a.test")
    scenarios.check_concurrent(
      "--spool spool {each("blocked", "unblock ann@a.test", "block bo@a.test")}",
      "{run_worker} --until-empty",
      reads: ["--spool spool blocked"],
    )
  })
}

test "a damaged change stops the mail until it's removed, and later changes still count" {
  with_relay(() => {
    _ = output_of("block bo@a.test")
    send_everything()
    _ = output_of("block ann@a.test")
    _ = submit("receipt", "Paid", ["ann@a.test"])
    path = "spool/changes/{each("2", "last")}"
    write_file(path, "junk")
    stopped = run_command(run_worker)
    expect stopped.exit_code == 1 and stopped.stderr.contains(path)

    remove_file("spool/changes/2")
    if path.ends_with("last") { remove_file(path) }
    _ = output_of("block ann@a.test")
    send_everything()
    expect reported() == [blocked_heading, "  ann@a.test: by hand"]
  })
}

test "a message that an earlier build submitted obeys a block, and its report is kept" {
  with_relay(() => {
    write_file("relay.json", `{"hostname": "relay.home.test", "resolver": "127.0.0.1:1"}`)
    envelope = `{"sender":"shop@home.test","kind":"receipt","recipients":["Ann@a.test"]}`
    write_file("spool/inbox/{old_id}", "73\n{envelope}\nSubject: Paid\n\nThank you.\n")
    expect output_of("block --reason 'closed account' ann@a.test shop@home.test") == ""
    expect output_of("status") == "messages: 1 new, 0 queued\n"

    ran = run_command("{run_worker} --until-empty")
    expect ran.exit_code == 0 and ran.stdout == "" and ran.stderr.contains("undelivered")
    [id] = files_in("undelivered") else panic("one file should be kept")
    expect read_file("spool/undelivered/{id}") is some(kept)
      and kept.contains("{blocked_heading}\r\n  Ann@a.test: closed account")
    expect output_of("blocked") == "ann@a.test closed account\nshop@home.test closed account\n"

    write_file("spool/changes/last", "junk\n")
    stopped = run_command("{run_worker} --until-empty")
    expect stopped.exit_code == 1 and stopped.stdout == "" and stopped.stderr.contains("damaged")
  })
}

// The relay wrote this before it had these commands. Its one message, queued at `old_time`, was
// refused for ann, put off for bo and accepted for cy.
const old_journal = """
  CjIxODQyMTM0OTYgMSAKCjIzMTA2NjQxNDEgMTUgwmRaWCQwMWEyZWJlMC0zZGFmLTdjM2UtODZlYS04ODM5ZDYxZjIxNzaG
  JwIAIVA741M6dHyaAKMCOQWkzUphbm5AYS50ZXN0wnLoHhAO8WNpZAZASWJvQGEudGVzdMJy6B4QDvFjaWQGQEljeUBhLnRl
  c3TCcugeEA7xY2lkBkDApVgeEA7xY2lkBk5zaG9wQGhvbWUudGVzdAMKCjE5MzM4MTM4NDkgMTg2IMO2NVgkMDFhMmViZTAt
  M2RhZi03YzNlLTg2ZWEtODgzOWQ2MWYyMTc2AsDXugoKMjQ5NzQxOTAyNSAyNDggwu40SmFubkBhLnRlc3RWNTUwIDUuMS4x
  IE5vIHN1Y2ggdXNlcsO2NVgkMDFhMmViZTAtM2RhZi03YzNlLTg2ZWEtODgzOWQ2MWYyMTc2AMIYL8A/blY1NTAgNS4xLjEg
  Tm8gc3VjaCB1c2Vyw7Y1WCQwMWEyZWJlMC0zZGFmLTdjM2UtODZlYS04ODM5ZDYxZjIxNzYBwnLoHiKdhGdpZAZPNDUxIDQu
  Ny4wIExhdGVyw7Y1WCQwMWEyZWJlMC0zZGFmLTdjM2UtODZlYS04ODM5ZDYxZjIxNzYCwIAqwqZ8RmEudGVzdPtKCg==
  """

const old_id = "01a2ebe0-3daf-7c3e-86ea-8839d61f2176"
const old_time = Moment.from_ms(1_799_253_671_343)

test "a spool from before these commands keeps its mail and its blocked list" {
  with_relay(() => {
    move_clock(old_time - main_host().run_function(() => Clock.now()))
    main_host().run_function(() => io.make_folders("spool/inbox"))
    journal = codec.from_base64(old_journal.replace("\n", "")) else panic("it's base64")
    write_file("spool/journal/ledger.0", journal)
    write_file("spool/journal/ledger.1", "\n{"-".repeat(62)}\n")
    recipients = `"recipients":["ann@a.test","bo@a.test","cy@a.test"]`
    write_file(
      "spool/queue/{old_id}",
      "97\n\{\"sender\":\"shop@home.test\",\"kind\":\"receipt\",{recipients}}\nSubject: Paid\n\n",
    )

    expect output_of("blocked") == "ann@a.test {no_such_user}\n" and output_of("unsubscribed") == ""
    _ = output_of("unblock ann@a.test")
    send_everything()
    expect output_of("blocked") == "" and delivered_to() == ["bo@a.test", "shop@home.test"]
    expect reported() == [unknown_heading, "  ann@a.test: {no_such_user}"]
  })
}
