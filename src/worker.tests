import io
import server/scenarios { becomes_true, main_host, read_file, run_command, wait, write_file }
import ./fake_server { Delivery, FakeServers, Servers, delivered_to }
import ./scene { files_in, run_worker, send_everything, start_worker, submit, with_relay }

with scenarios, Servers = FakeServers.new()

test "each domain gets one copy, and a retry goes only to whoever was deferred" {
  with_relay(() => {
    Servers.script("RCPT bo@a.test", :say("451 4.7.1 later"))
    _ = submit("receipt", "Paid", ["ann@a.test", "di@b.test", "bo@a.test", "cy@a.test"])
    send_everything()

    expect delivered_to().sorted() == ["ann@a.test", "bo@a.test", "cy@a.test", "di@b.test"]
    expect Servers.deliveries().last() == Delivery {
      sender: "shop@home.test",
      to: "bo@a.test",
      text: "Subject: Paid\n\nHi there.\n",
    }

    expect Servers.times_heard(".") == 3 and Servers.times_heard("RCPT ann@a.test") == 1
    expect files_in("inbox").is_empty() and files_in("queue").is_empty()
  })
}

test "lists add up, with each other and with --to" {
  with_relay(() => {
    write_file("l1", "ann@a.test\nbo@a.test\n")
    write_file("l2", "BO@a.test\ncy@a.test\n")
    command = "--spool spool submit --from shop@home.test --kind newsletter"
    _ = run_command("{command} --to di@a.test --to-file l1 --to-file l2", input: "Hi.\n")
    send_everything()
    expect delivered_to().sorted() == ["ann@a.test", "bo@a.test", "cy@a.test", "di@a.test"]
  })
}

table Person | address: Str {
  ann        | "ann@a.test"
  ann_caps   | "ANN@A.test"
  bo         | "bo@a.test"
  cy         | "cy@b.test"
}

type Source = argument(Person) | list(List<Person>) | spoiled_list | missing_list
type Sources = List<Source> where it.size <= 5

test "however recipients are given, each gets one copy, or submit fails and nobody does" (
  sources: Sources,
) {
  with_relay(() => {
    var command = "--spool spool submit --from shop@home.test --kind newsletter"
    var named = Set<Text>(), first_bad: Text? = none
    for index, source in sources {
      file = "list{index}"
      command.add(
        if source is :argument(who) { " --to {who.address}" } else { " --to-file {file}" }
      )
      match source {
        :argument(who) => named.add(who.address.lower_ascii())
        :list(people) => {
          write_file(file, people.map(who => "{who.address}\n").join(""))
          named.extend(people.map(who => who.address.lower_ascii()))
        }
        :spoiled_list => write_file(file, "di@a.test\nnobody\n")
        :missing_list => {}
      }

      if source is :spoiled_list | :missing_list { first_bad = first_bad else file }
    }

    ran = run_command(command, input: "Hi.\n")
    send_everything()
    if first_bad is none and not named.is_empty() {
      expect ran.exit_code == 0
      expect delivered_to().map(to => to.lower_ascii()).sorted() == named.keys().sorted()
    } else {
      expect ran.exit_code == 1 and ran.stderr.contains(first_bad else "no recipients")
      expect delivered_to().is_empty()
    }
  })
}

test "a domain that hangs or is down holds up no other" {
  with_relay(() => {
    Servers.script("RCPT ann@a.test", :slowly(4m))
    _ = submit("receipt", "Paid", ["ann@a.test", "ed@down.test"])
    _ = submit("newsletter", "News", ["di@b.test"])
    _ = start_worker()
    expect becomes_true(1s, () => delivered_to() == ["di@b.test"])
  })
}

test "SIGTERM waits for the answer to a finished message, and leaves the rest for the next run" {
  with_relay(() => {
    Servers.script(".", :slowly(10s))
    Servers.script("RCPT di@b.test", :slowly(1m))
    _ = submit("receipt", "Paid", ["ann@a.test", "di@b.test"])
    worker = start_worker()
    wait(1s)
    worker.signal(:term)
    expect worker.wait_for_exit(15s) == 0 and delivered_to() == ["ann@a.test"]

    send_everything()
    expect delivered_to() == ["ann@a.test", "di@b.test"]
  })
}

test "a second worker refuses to start, and so does one with a bad config" {
  with_relay(() => {
    _ = start_worker()
    wait(1s)
    expect run_command(run_worker).exit_code == 1

    write_file(
      "relay.json",
      `{"hostname": "relay.test", "resolver": "dns:53", "routes": {"a.test": "nowhere"}}`,
    )
    expect run_command(run_worker).stderr.contains("must be HOST:PORT")
  })
}

test "a damaged file is set aside, and the other mail goes on" {
  with_relay(() => {
    contents = each("", "junk", "99\n\{}", "2\n\{}")
    id = submit("receipt", "Damaged", ["ann@a.test"])
    write_file("spool/inbox/{id}", contents)
    _ = submit("receipt", "Paid", ["bo@a.test"])
    send_everything()
    expect delivered_to() == ["bo@a.test"] and read_file("spool/undelivered/{id}") == contents
  })
}

test "something in the inbox that can't be opened is set aside too" {
  with_relay(() => {
    _ = submit("receipt", "Paid", ["bo@a.test"])
    name = "01a40051-0000-7000-8000-000000000000"
    main_host().run_function(() => io.make_folders("spool/inbox/{name}"))
    send_everything()
    expect delivered_to() == ["bo@a.test"] and files_in("undelivered") == [name]
  })
}
