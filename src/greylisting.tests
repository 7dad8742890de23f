// What greylisting does to a domain's pace. session.tests draws the replies that mean it.
import server/scenarios { becomes_true, start_command, wait }
import ./fake_server { FakeServers, Servers, delivered_to }
import ./scene { run_worker, start_worker, status, submit, with_relay }

with scenarios, Servers = FakeServers.new()

test "a domain that greylists after the message is slowed, but not stalled" {
  with_relay(() => {
    for _ in 0..12 { Servers.script(".", :say("451 4.7.1 Greylisted")) }
    for number in 0..12 {
      _ = submit("receipt", "Order {number}", ["user{number}@a.test"])
    }

    _ = start_worker()
    wait(55s)
    expect status().contains("one per 10ms")
    expect becomes_true(10s, () => delivered_to().size == 12)
  })
}

test "a newsletter gets past greylisting that only says to try again later" {
  set_time_limit(120s)
  with_relay(() => {
    readers = List.filled_by(2000, number => "user{number}@a.test")
    for to in readers {
      Servers.script("RCPT {to}", :say("451 4.7.1 Try again later"))
    }

    _ = submit("newsletter", "News", readers.map(reader => reader[..]))
    expect start_command("{run_worker} --until-empty").wait_for_exit(2m) == 0
    expect delivered_to().sorted() == readers.sorted()
  })
}

test "the same words with other codes slow a domain further each time" {
  reply = each(
    "451 4.7.0 Try again later",
    "421 4.7.1 Try again later",
    "451 4.7.500 Server busy. Please try again later",
  )

  with_relay(() => {
    for _ in 0..2 { Servers.script("RCPT ann@a.test", :say(reply)) }
    _ = submit("receipt", "Paid", ["ann@a.test"])
    _ = start_worker()
    wait(70s)
    expect status().contains("one per 20ms")
  })
}
