// Kills the relay, cuts its power and breaks its disk at every step. Throughout, the fake servers
// check that nobody gets a message twice.
import io
import tasks
import server/scenarios { main_host, read_file, run_command, start_command, write_file }
import ./fake_server { FakeServers, Servers, delivered_to, reports }
import ./scene { files_in, run_worker, send_everything, submit, with_relay }

with scenarios, Servers = FakeServers.new()

// The reports that reached the sender, and those that were kept because that wasn't confirmed.
fn reports_sent_or_kept() -> Set<Text> {
  var texts = Set.of(reports().map(each => each.text))
  main_host().run_function(() => {
    for id in io.list_names("spool/undelivered") catch io.Error { reason: :missing, .. } { [] } {
      file = io.read_text("spool/undelivered/{id}")
      texts.add(file.lines()[2..].map(line => "{line}\n").join(""))
    }
  })

  texts
}

test "whatever fails, each recipient gets one copy or is named in the one report" {
  set_time_limit(300s)
  with_relay(() => {
    for _ in 0..3 { Servers.script("RCPT cy@a.test", :say("550 5.1.1 unknown")) }
    Servers.script("RCPT bo@a.test", :say("451 later"))
    _ = submit("receipt", "Paid", ["ann@a.test", "bo@a.test", "cy@a.test"])

    simulate(() => {
      worker = start_command("{run_worker} --until-empty")
      if worker.wait_for_exit(2m) is none { worker.signal(:kill) }
    })

    send_everything()
    [report] = reports_sent_or_kept().keys()
      else panic("there should be one report: {reports_sent_or_kept()}")
    expect report.contains("cy@a.test: ")
    for to in ["ann@a.test", "bo@a.test"] {
      expect delivered_to().has(to) or report.contains("{to}: ")
    }

    expect files_in("queue").is_empty()
  })
}

test "whatever fails on the way to the backup, each recipient gets one copy or is reported" {
  set_time_limit(300s)
  with_relay(() => {
    config = read_file("relay.json") else panic("the scene has a config")
    write_file("relay.json", config.replace(`"routes"`, `"backup": "127.0.0.1:2600", "routes"`))
    for _ in 0..10 { Servers.script("RCPT ann@a.test", :say("550 5.1.1 unknown")) }
    Servers.script("DATA", :pause_and_drop)
    _ = submit("receipt", "Paid", ["ann@a.test", "bo@a.test"])

    simulate(() => {
      worker = start_command("{run_worker} --until-empty")
      if worker.wait_for_exit(2m) is none { worker.signal(:kill) }
    })

    send_everything()
    for to in ["ann@a.test", "bo@a.test"] {
      expect delivered_to().has(to) or reports_sent_or_kept().any(text => text.contains("{to}: "))
    }
  })
}

test "whatever fails, mail that was submitted beside a running worker is sent" {
  set_time_limit(300s)
  with_relay(() => {
    exit_codes = simulate(() => {
      worker = start_command(run_worker)
      codes = tasks.map_index(2, number => {
        command =
          "--spool spool submit --from shop@home.test --kind receipt --to user{number}@a.test"
        run_command(command, input: "Subject: Paid\n\n").exit_code
      })

      _ = worker.wait_for_exit(500ms)
      worker.signal(:kill)
      codes
    })

    send_everything()
    for number, code in exit_codes {
      to = "user{number}@a.test"
      expect code != 0
        or delivered_to().has(to)
        or reports_sent_or_kept().any(text => text.contains("{to}: "))
    }
  })
}

test "whatever fails as the worker applies changes, none is lost or applied again" {
  set_time_limit(300s)
  with_relay(() => {
    for command in ["block ann@a.test", "unblock ann@a.test", "unsubscribe bo@a.test"] {
      expect run_command("--spool spool {command}").exit_code == 0
    }

    for _ in 0..3 { Servers.script("RCPT ann@a.test", :say("550 5.1.1 unknown")) }
    _ = submit("newsletter", "News", ["ann@a.test", "bo@a.test"])
    simulate(() => {
      worker = start_command("{run_worker} --until-empty")
      if worker.wait_for_exit(2m) is none { worker.signal(:kill) }
    })

    expect run_command("--spool spool unsubscribed").stdout == "bo@a.test by hand\n"
    send_everything()
    expect run_command("--spool spool blocked").stdout == "ann@a.test 550 5.1.1 unknown\n"
    expect Servers.times_heard("RCPT bo@a.test") == 0
  })
}

test "whatever fails, changes that were made beside a running worker are whole, and are obeyed" {
  set_time_limit(300s)
  with_relay(() => {
    expect run_command("--spool spool block cy@a.test").exit_code == 0
    exit_codes = simulate(() => {
      worker = start_command(run_worker)
      codes = tasks.map_index(2, number => {
        run_command("--spool spool unsubscribe ann{number}@a.test bo{number}@a.test").exit_code
      })

      _ = worker.wait_for_exit(300ms)
      worker.signal(:kill)
      codes
    })

    // This one would be lost if it got a number that the worker had seen.
    expect run_command("--spool spool unblock cy@a.test").exit_code == 0
    listing = run_command("--spool spool unsubscribed").stdout
    _ = submit("newsletter", "News", ["ann0@a.test", "ann1@a.test", "cy@a.test"])
    send_everything()
    expect delivered_to().has("cy@a.test")
    expect run_command("--spool spool unsubscribed").stdout == listing
    for number, code in exit_codes {
      is_listed = listing.contains("ann{number}@")
      expect (is_listed or code != 0) and listing.contains("bo{number}@") == is_listed
      expect delivered_to().has("ann{number}@a.test") != is_listed
    }
  })
}
