// The `run` command: its main job, how it starts and stops, and files that it can't use.
import io
import server/scenarios {
  CommandResult, becomes_true, main_host, read_file, run_command, wait, write_file,
}
import ./fake_server { Delivery, FakeServers, Servers, delivered_to }
import ./scene {
  blocked_listing, files_in, idle_at_full_speed, run_worker, send_everything, start_worker, status,
  submit, with_relay, with_tool,
}

with scenarios, Servers = FakeServers.new()

test "each domain gets one copy, and a retry goes only to whoever was deferred" {
  with_relay(() => {
    Servers.script("RCPT bo@a.test", :say("451 4.7.1 later"))
    _ = submit("receipt", "Paid", ["ann@a.test", "di@b.test", "bo@a.test", "cy@a.test"])
    send_everything()

    expect delivered_to().sorted() == ["ann@a.test", "bo@a.test", "cy@a.test", "di@b.test"]
    expect Servers.deliveries().last() == Delivery {
      sender: "shop@home.test",
      to: "bo@a.test",
      text: "Subject: Paid\n\nHi there.\n",
    }

    expect Servers.times_heard(".") == 3 and Servers.times_heard("RCPT ann@a.test") == 1
    expect files_in("inbox").is_empty() and files_in("queue").is_empty()
  })
}

test "a domain that hangs or is down holds up no other" {
  with_relay(() => {
    Servers.script("RCPT ann@a.test", :slowly(4m))
    _ = submit("receipt", "Paid", ["ann@a.test", "ed@down.test"])
    _ = submit("newsletter", "News", ["di@b.test"])
    _ = start_worker()
    expect becomes_true(1s, () => delivered_to() == ["di@b.test"])
  })
}

test "SIGTERM waits for the answer to a finished message, and leaves the rest for the next run" {
  with_relay(() => {
    Servers.script(".", :slowly(10s))
    Servers.script("RCPT di@b.test", :slowly(1m))
    _ = submit("receipt", "Paid", ["ann@a.test", "di@b.test"])
    worker = start_worker()
    wait(1s)
    worker.signal(:term)
    expect worker.wait_for_exit(15s) == 0 and delivered_to() == ["ann@a.test"]

    send_everything()
    expect delivered_to() == ["ann@a.test", "di@b.test"]
  })
}

test "a run with no mail leaves an empty spool" {
  with_relay(() => {
    routes = each("", `, "routes": {"a.test": "127.0.0.1:1"}`)
    write_file(
      "relay.json",
      "\{\"hostname\":\"relay.home.test\",\"resolver\":\"127.0.0.1:1\"{routes}}",
    )
    expect run_command("{run_worker} --until-empty")
      is CommandResult { exit_code: 0, stdout: "", .. }
    expect blocked_listing() == "" and status() == idle_at_full_speed
  })
}

test "a second worker refuses to start, and so does one with a bad config" {
  with_relay(() => {
    _ = start_worker()
    wait(1s)
    expect run_command(run_worker).exit_code == 1

    write_file(
      "relay.json",
      `{"hostname": "relay.test", "resolver": "dns:53", "routes": {"a.test": "nowhere"}}`,
    )
    expect run_command(run_worker).stderr.contains("must be HOST:PORT")
  })
}

test "a route that isn't HOST:PORT is named, and the worker doesn't start" {
  with_tool(() => {
    write_file(
      "relay.json",
      `{"hostname": "relay.home.test", "resolver": "127.0.0.1:1", "routes": {"a.test": "nowhere"}}`,
    )
    ran = run_command("{run_worker} --until-empty")
    expect ran.exit_code == 1 and ran.stdout == "" and ran.stderr.contains("routes")
  })
}

test "a damaged file is set aside, and the other mail goes on" {
  with_relay(() => {
    contents = each("", "junk", "99\n\{}", "2\n\{}")
    id = submit("receipt", "Damaged", ["ann@a.test"])
    write_file("spool/inbox/{id}", contents)
    _ = submit("receipt", "Paid", ["bo@a.test"])
    send_everything()
    expect delivered_to() == ["bo@a.test"] and read_file("spool/undelivered/{id}") == contents
  })
}

test "something in the inbox that can't be opened is set aside too" {
  with_relay(() => {
    _ = submit("receipt", "Paid", ["bo@a.test"])
    name = "01a40051-0000-7000-8000-000000000000"
    main_host().run_function(() => io.make_folders("spool/inbox/{name}"))
    send_everything()
    expect delivered_to() == ["bo@a.test"] and files_in("undelivered") == [name]
  })
}
