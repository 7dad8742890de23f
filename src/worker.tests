import io
import server/scenarios {
  becomes_true, main_host, move_clock, read_file, remove_file, run_command, wait, write_file,
}
import ./fake_server { Delivery, FakeServers, Servers, delivered_to, reports }
import ./scene { files_in, run_worker, send_everything, start_worker, submit, with_relay }

with scenarios, Servers = FakeServers.new()

test "each domain gets one copy, and a retry goes only to whoever was deferred" {
  with_relay(() => {
    Servers.script("RCPT bo@a.test", :say("451 4.7.1 later"))
    _ = submit("receipt", "Paid", ["ann@a.test", "di@b.test", "bo@a.test", "cy@a.test"])
    send_everything()

    expect delivered_to().sorted() == ["ann@a.test", "bo@a.test", "cy@a.test", "di@b.test"]
    expect Servers.deliveries().last() == Delivery {
      sender: "shop@home.test",
      to: "bo@a.test",
      text: "Subject: Paid\n\nHi there.\n",
    }

    expect Servers.times_heard(".") == 3 and Servers.times_heard("RCPT ann@a.test") == 1
    expect files_in("inbox").is_empty() and files_in("queue").is_empty()
  })
}

test "lists add up, with each other and with --to" {
  with_relay(() => {
    write_file("l1", "ann@a.test\nbo@a.test\n")
    write_file("l2", "BO@a.test\ncy@a.test\n")
    command = "--spool spool submit --from shop@home.test --kind newsletter"
    _ = run_command("{command} --to di@a.test --to-file l1 --to-file l2", input: "Hi.\n")
    send_everything()
    expect delivered_to().sorted() == ["ann@a.test", "bo@a.test", "cy@a.test", "di@a.test"]
  })
}

table Person | address: Str {
  ann        | "ann@a.test"
  ann_caps   | "ANN@A.test"
  bo         | "bo@a.test"
  cy         | "cy@b.test"
}

type Source = argument(Person) | list(List<Person>) | spoiled_list | missing_list
type Sources = List<Source> where it.size <= 5

test "however recipients are given, each gets one copy, or submit fails and nobody does" (
  sources: Sources,
) {
  with_relay(() => {
    var command = "--spool spool submit --from shop@home.test --kind newsletter"
    var named = Set<Text>(), first_bad: Text? = none
    for index, source in sources {
      file = "list{index}"
      command.add(
        if source is :argument(who) { " --to {who.address}" } else { " --to-file {file}" }
      )
      match source {
        :argument(who) => named.add(who.address.lower_ascii())
        :list(people) => {
          write_file(file, people.map(who => "{who.address}\n").join(""))
          named.extend(people.map(who => who.address.lower_ascii()))
        }
        :spoiled_list => write_file(file, "di@a.test\nnobody\n")
        :missing_list => {}
      }

      if source is :spoiled_list | :missing_list { first_bad = first_bad else file }
    }

    ran = run_command(command, input: "Hi.\n")
    send_everything()
    if first_bad is none and not named.is_empty() {
      expect ran.exit_code == 0
      expect delivered_to().map(to => to.lower_ascii()).sorted() == named.keys().sorted()
    } else {
      expect ran.exit_code == 1 and ran.stderr.contains(first_bad else "no recipients")
      expect delivered_to().is_empty()
    }
  })
}

test "a receipt overtakes the newsletters that are waiting for a slowed domain" {
  with_relay(() => {
    Servers.script("greeting", :say("421 busy"))
    _ = start_worker()
    _ = submit("newsletter", "News", ["ann@a.test"])
    wait(1s)
    _ = submit("newsletter", "More news", ["bo@a.test"])
    _ = submit("receipt", "Paid", ["cy@a.test"])
    expect becomes_true(10s, () => delivered_to() == ["cy@a.test", "ann@a.test", "bo@a.test"])
  })
}

test "a domain that hangs or is down holds up no other" {
  with_relay(() => {
    Servers.script("RCPT ann@a.test", :slowly(4m))
    _ = submit("receipt", "Paid", ["ann@a.test", "ed@down.test"])
    _ = submit("newsletter", "News", ["di@b.test"])
    _ = start_worker()
    expect becomes_true(1s, () => delivered_to() == ["di@b.test"])
  })
}

// Returns an address at each of 150 more domains, whose servers take a minute to greet.
fn hanging_readers() -> List<Text> {
  domains = List.filled_by(150, number => "d{number}.test")
  routes = domains.map(domain => "\"{domain}\": \"127.0.0.1:2525\", ").join("")
  config = read_file("relay.json") else panic("the scene has a config")
  write_file("relay.json", config.replace(`"a.test"`, routes + `"a.test"`))
  for _ in domains { Servers.script("greeting", :slowly(1m)) }
  domains.map(domain => "reader@{domain}")
}

test "a newsletter to domains that hang leaves connections for a receipt" {
  with_relay(() => {
    Servers.script("greeting", :say("220 ready"))  // This is for a.test, which connects first.
    readers = hanging_readers()
    _ = submit("receipt", "Paid", ["ann@a.test"])
    _ = start_worker()
    wait(1s)
    _ = submit("newsletter", "News", readers.map(each => each[..]))
    wait(5s)
    _ = submit("receipt", "Paid", ["bo@a.test"])
    expect becomes_true(1s, () => delivered_to() == ["ann@a.test", "bo@a.test"])
    expect Servers.times_heard("greeting") == 1 + 80

    wait(2m)
    expect delivered_to()[2..].sorted() == readers.sorted()
  })
}

test "a receipt may use all 100 connections" {
  with_relay(() => {
    readers = hanging_readers()
    _ = submit("receipt", "Paid", readers.map(each => each[..]))
    _ = start_worker()
    wait(5s)
    expect Servers.times_heard("greeting") == 100
  })
}

test "receipts pass one whose address is in a stuck batch, and a newsletter doesn't" {
  with_relay(() => {
    is_unknown = each(false, true)
    Servers.script("MAIL shop@home.test", :slowly(15s))
    if is_unknown { Servers.script("RCPT ann@a.test", :say("550 5.1.1 unknown")) }
    _ = submit(each("receipt", "newsletter"), "Stuck", ["ann@a.test"])
    _ = start_worker()
    wait(1s)
    _ = submit("receipt", "Paid", ["ann@a.test", "bo@a.test"])
    _ = submit("newsletter", "News", ["cy@a.test"])
    _ = submit("receipt", "Paid", ["di@a.test"])
    expect becomes_true(1s, () => delivered_to().sorted() == ["bo@a.test", "di@a.test"])
    wait(10s)
    expect ["ann", "cy"].all(name => Servers.times_heard("RCPT {name}@a.test") == 0)

    wait(5s)
    expect delivered_to().has("cy@a.test")
    if is_unknown {
      expect Servers.times_heard("RCPT ann@a.test") == 1
      expect reports()
        .any(each => each.text.contains("Subject: Paid") and each.text.contains("ann@a.test: 550"))
    } else {
      expect delivered_to().count(to => to == "ann@a.test") == 2
    }
  })
}

test "SIGTERM waits for the answer to a finished message, and leaves the rest for the next run" {
  with_relay(() => {
    Servers.script(".", :slowly(10s))
    Servers.script("RCPT di@b.test", :slowly(1m))
    _ = submit("receipt", "Paid", ["ann@a.test", "di@b.test"])
    worker = start_worker()
    wait(1s)
    worker.signal(:term)
    expect worker.wait_for_exit(15s) == 0 and delivered_to() == ["ann@a.test"]

    send_everything()
    expect delivered_to() == ["ann@a.test", "di@b.test"]
  })
}

test "a second worker refuses to start, and so does one with a bad config" {
  with_relay(() => {
    _ = start_worker()
    wait(1s)
    expect run_command(run_worker).exit_code == 1

    write_file(
      "relay.json",
      `{"hostname": "relay.test", "resolver": "dns:53", "routes": {"a.test": "nowhere"}}`,
    )
    expect run_command(run_worker).stderr.contains("must be HOST:PORT")
  })
}

test "a damaged file is set aside, and the other mail goes on" {
  with_relay(() => {
    contents = each("", "junk", "99\n\{}", "2\n\{}")
    id = submit("receipt", "Damaged", ["ann@a.test"])
    write_file("spool/inbox/{id}", contents)
    _ = submit("receipt", "Paid", ["bo@a.test"])
    send_everything()
    expect delivered_to() == ["bo@a.test"] and read_file("spool/undelivered/{id}") == contents
  })
}

test "something in the inbox that can't be opened is set aside too" {
  with_relay(() => {
    _ = submit("receipt", "Paid", ["bo@a.test"])
    name = "01a40051-0000-7000-8000-000000000000"
    main_host().run_function(() => io.make_folders("spool/inbox/{name}"))
    send_everything()
    expect delivered_to() == ["bo@a.test"] and files_in("undelivered") == [name]
  })
}

test "the sender gets one report, once the last recipient is settled" {
  with_relay(() => {
    Servers.script("RCPT ann@a.test", :say("550 5.1.1 unknown"))
    Servers.script("RCPT di@b.test", :say("554 5.7.1 no spam"))
    _ = submit("newsletter", "News", ["ann@a.test", "bo@a.test", "di@b.test", "ed@down.test"])
    _ = start_worker()
    wait(1m)
    expect reports().is_empty()

    move_clock(120h)
    wait(1m)
    [report] = reports() else panic("there should be one report")
    expect report.to == "shop@home.test"
    for line in [
      "Subject: News",
      "ann@a.test: 550 5.1.1",
      "di@b.test: 554 5.7.1",
      "ed@down.test: ",
    ] {
      expect report.text.contains(line)
    }

    expect not report.text.contains("bo@a.test") and files_in("queue").is_empty()
  })
}

test "the report quotes all of a subject that's folded" {
  with_relay(() => {
    Servers.script("RCPT ann@a.test", :say("550 5.1.1 unknown"))
    _ = submit("receipt", "Your receipt for\n order 1234\nX-Other: no\n more", ["ann@a.test"])
    send_everything()
    expect reports()[0].text.contains("\n\nSubject: Your receipt for order 1234\nQueued: ")
  })
}

test "a delivery that's never confirmed is reported, and isn't repeated" {
  with_relay(() => {
    Servers.script(".", :accept_and_drop)
    _ = submit("receipt", "Paid", ["ann@a.test"])
    send_everything()
    expect delivered_to() == ["ann@a.test", "shop@home.test"]
    expect reports()[0].text.contains("wasn't confirmed")
  })
}

test "a report that's refused is kept, and causes no other" {
  with_relay(() => {
    for to in ["ann@a.test", "shop@home.test"] { Servers.script("RCPT {to}", :say("550 unknown")) }
    _ = submit("receipt", "Paid", ["ann@a.test"])
    send_everything()
    expect Servers.times_heard("MAIL ") == 1
    [id] = files_in("undelivered") else panic("one file should be kept")
    expect read_file("spool/undelivered/{id}") is some(kept) and kept.contains("ann@a.test: 550")
  })
}

test "a queued message whose file is removed is reported" {
  with_relay(() => {
    Servers.script("RCPT ann@a.test", :say("451 later"))
    id = submit("receipt", "Paid", ["ann@a.test"])
    _ = start_worker()
    wait(1s)
    remove_file("spool/queue/{id}")
    expect becomes_true(2m, () => reports() is [report] and report.text.contains("was removed"))
  })
}

test "a domain with no route goes to its published servers, one after another" {
  with_relay(() => {
    Servers.script("greeting", :say("421 busy"))
    _ = submit("receipt", "Paid", ["ann@published.test"])
    _ = start_worker()
    expect becomes_true(1s, () => delivered_to() == ["ann@published.test"])
    expect Servers.times_heard("greeting") == 2
  })
}

test "a domain that can't take mail fails at once, and blocks nobody" {
  with_relay(() => {
    for subject in ["First", "Second"] {
      _ = submit("receipt", subject, ["ann@missing.test", "bo@null.test"])
      send_everything()
    }

    expect reports().size == 2
    for report in reports() {
      expect report.text.contains("ann@missing.test: there is no such domain")
      expect report.text.contains("bo@null.test: the domain takes no mail")
      expect not report.text.contains("blocked")
    }
  })
}

test "mail waits while a lookup fails, or a domain's server has a private address" {
  with_relay(() => {
    _ = submit("receipt", "Paid", ["ann@broken.test", "bo@private.test"])
    worker = start_worker()
    wait(1m)
    expect Servers.times_heard("greeting") == 0 and files_in("queue").size == 1
    expect worker.stderr().contains("DNS lookup failed") and worker.stderr().contains("127.0.0.2")
  })
}
