// When a sender gets a report. report.tests has how it's written.
import server/scenarios { becomes_true, move_clock, read_file, remove_file, wait }
import ./fake_server { FakeServers, Servers, delivered_to, reports }
import ./scene { files_in, send_everything, start_worker, submit, with_relay }

with scenarios, Servers = FakeServers.new()

test "the sender gets one report, once the last recipient is settled" {
  with_relay(() => {
    Servers.script("RCPT ann@a.test", :say("550 5.1.1 unknown"))
    Servers.script("RCPT di@b.test", :say("554 5.7.1 no spam"))
    _ = submit("newsletter", "News", ["ann@a.test", "bo@a.test", "di@b.test", "ed@down.test"])
    _ = start_worker()
    wait(1m)
    expect reports().is_empty()

    move_clock(120h)
    wait(1m)
    [report] = reports() else panic("there should be one report")
    expect report.to == "shop@home.test"
    for line in [
      "Subject: News",
      "ann@a.test: 550 5.1.1",
      "di@b.test: 554 5.7.1",
      "ed@down.test: ",
    ] {
      expect report.text.contains(line)
    }

    expect not report.text.contains("bo@a.test") and files_in("queue").is_empty()
  })
}

test "the report quotes all of a subject that's folded" {
  with_relay(() => {
    Servers.script("RCPT ann@a.test", :say("550 5.1.1 unknown"))
    _ = submit("receipt", "Your receipt for\n order 1234\nX-Other: no\n more", ["ann@a.test"])
    send_everything()
    expect reports()[0].text.contains("\n\nSubject: Your receipt for order 1234\nQueued: ")
  })
}

test "a delivery that's never confirmed is reported, and isn't repeated" {
  with_relay(() => {
    Servers.script(".", :accept_and_drop)
    _ = submit("receipt", "Paid", ["ann@a.test"])
    send_everything()
    expect delivered_to() == ["ann@a.test", "shop@home.test"]
    expect reports()[0].text.contains("wasn't confirmed")
  })
}

test "a report that's refused is kept, and causes no other" {
  with_relay(() => {
    for to in ["ann@a.test", "shop@home.test"] { Servers.script("RCPT {to}", :say("550 unknown")) }
    _ = submit("receipt", "Paid", ["ann@a.test"])
    send_everything()
    expect Servers.times_heard("MAIL ") == 1
    [id] = files_in("undelivered") else panic("one file should be kept")
    expect read_file("spool/undelivered/{id}") is some(kept) and kept.contains("ann@a.test: 550")
  })
}

test "a queued message whose file is removed is reported" {
  with_relay(() => {
    Servers.script("RCPT ann@a.test", :say("451 later"))
    id = submit("receipt", "Paid", ["ann@a.test"])
    _ = start_worker()
    wait(1s)
    remove_file("spool/queue/{id}")
    expect becomes_true(2m, () => reports() is [report] and report.text.contains("was removed"))
  })
}
