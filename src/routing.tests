// Mail for a domain whose servers have to be looked up.
import server/scenarios { becomes_true, wait }
import ./fake_server { FakeServers, Servers, delivered_to, reports }
import ./scene { files_in, send_everything, start_worker, submit, with_relay }

with scenarios, Servers = FakeServers.new()

test "a domain with no route goes to its published servers, one after another" {
  with_relay(() => {
    Servers.script("greeting", :say("421 busy"))
    _ = submit("receipt", "Paid", ["ann@published.test"])
    _ = start_worker()
    expect becomes_true(1s, () => delivered_to() == ["ann@published.test"])
    expect Servers.times_heard("greeting") == 2
  })
}

test "a domain that can't take mail fails at once, and blocks nobody" {
  with_relay(() => {
    for subject in ["First", "Second"] {
      _ = submit("receipt", subject, ["ann@missing.test", "bo@null.test"])
      send_everything()
    }

    expect reports().size == 2
    for report in reports() {
      expect report.text.contains("ann@missing.test: there is no such domain")
      expect report.text.contains("bo@null.test: the domain takes no mail")
      expect not report.text.contains("blocked")
    }
  })
}

test "mail waits while a lookup fails, or a domain's server has a private address" {
  with_relay(() => {
    _ = submit("receipt", "Paid", ["ann@broken.test", "bo@private.test"])
    worker = start_worker()
    wait(1m)
    expect Servers.times_heard("greeting") == 0 and files_in("queue").size == 1
    expect worker.stderr().contains("DNS lookup failed") and worker.stderr().contains("127.0.0.2")
  })
}
