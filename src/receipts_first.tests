// Receipts go ahead of newsletters, and always have connections left for them.
import server/scenarios { becomes_true, read_file, wait, write_file }
import ./fake_server { FakeServers, Servers, delivered_to, reports }
import ./scene { start_worker, submit, with_relay }

with scenarios, Servers = FakeServers.new()

test "a receipt overtakes the newsletters that are waiting for a slowed domain" {
  with_relay(() => {
    Servers.script("greeting", :say("421 busy"))
    _ = start_worker()
    _ = submit("newsletter", "News", ["ann@a.test"])
    wait(1s)
    _ = submit("newsletter", "More news", ["bo@a.test"])
    _ = submit("receipt", "Paid", ["cy@a.test"])
    expect becomes_true(10s, () => delivered_to() == ["cy@a.test", "ann@a.test", "bo@a.test"])
  })
}

// Returns an address at each of 150 more domains, whose servers take a minute to greet.
fn hanging_readers() -> List<Text> {
  domains = List.filled_by(150, number => "d{number}.test")
  routes = domains.map(domain => "\"{domain}\": \"127.0.0.1:2525\", ").join("")
  config = read_file("relay.json") else panic("the scene has a config")
  write_file("relay.json", config.replace(`"a.test"`, routes + `"a.test"`))
  for _ in domains { Servers.script("greeting", :slowly(1m)) }
  domains.map(domain => "reader@{domain}")
}

test "a newsletter to domains that hang leaves connections for a receipt" {
  with_relay(() => {
    Servers.script("greeting", :say("220 ready"))  // This is for a.test, which connects first.
    readers = hanging_readers()
    _ = submit("receipt", "Paid", ["ann@a.test"])
    _ = start_worker()
    wait(1s)
    _ = submit("newsletter", "News", readers.map(each => each[..]))
    wait(5s)
    _ = submit("receipt", "Paid", ["bo@a.test"])
    expect becomes_true(1s, () => delivered_to() == ["ann@a.test", "bo@a.test"])
    expect Servers.times_heard("greeting") == 1 + 80

    wait(2m)
    expect delivered_to()[2..].sorted() == readers.sorted()
  })
}

test "a receipt may use all 100 connections" {
  with_relay(() => {
    readers = hanging_readers()
    _ = submit("receipt", "Paid", readers.map(each => each[..]))
    _ = start_worker()
    wait(5s)
    expect Servers.times_heard("greeting") == 100
  })
}

test "receipts pass one whose address is in a stuck batch, and a newsletter doesn't" {
  with_relay(() => {
    is_unknown = each(false, true)
    Servers.script("MAIL shop@home.test", :slowly(15s))
    if is_unknown { Servers.script("RCPT ann@a.test", :say("550 5.1.1 unknown")) }
    _ = submit(each("receipt", "newsletter"), "Stuck", ["ann@a.test"])
    _ = start_worker()
    wait(1s)
    _ = submit("receipt", "Paid", ["ann@a.test", "bo@a.test"])
    _ = submit("newsletter", "News", ["cy@a.test"])
    _ = submit("receipt", "Paid", ["di@a.test"])
    expect becomes_true(1s, () => delivered_to().sorted() == ["bo@a.test", "di@a.test"])
    wait(10s)
    expect ["ann", "cy"].all(name => Servers.times_heard("RCPT {name}@a.test") == 0)

    wait(5s)
    expect delivered_to().has("cy@a.test")
    if is_unknown {
      expect Servers.times_heard("RCPT ann@a.test") == 1
      expect reports()
        .any(each => each.text.contains("Subject: Paid") and each.text.contains("ann@a.test: 550"))
    } else {
      expect delivered_to().count(to => to == "ann@a.test") == 2
    }
  })
}
