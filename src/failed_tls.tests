// What happens when a server offers TLS, and it fails. test/tls.py has TLS that works.
import server/scenarios { becomes_true, wait }
import ./backup_scene { configure, domain_down, domain_up }
import ./fake_server { Action, FakeServers, Servers, delivered_to, offer_tls, reports }
import ./scene { send_everything, start_worker, submit, with_relay }

with scenarios, Servers = FakeServers.new()

test "a server whose TLS is broken still gets its mail" {
  with_relay(() => {
    for _ in 0..2 { offer_tls() }
    Servers.script("STARTTLS", each(Action.say("454 not now"), Action.say("220 go"), Action.drop))
    _ = submit("receipt", "Paid", ["ann@a.test"])
    _ = start_worker()
    expect becomes_true(30s, () => delivered_to() == ["ann@a.test"])
    expect Servers.times_heard("STARTTLS") == 1 and Servers.times_heard("greeting") == 2
  })
}

test "failed TLS is tried in the clear, at the domain and at the backup" {
  with_relay(() => {
    (port, prefix) = each((domain_up, ""), (domain_down, "backup "))
    configure(port)
    for _ in 0..2 { offer_tls(prefix) }
    Servers.script(
      "{prefix}STARTTLS",
      each(Action.say("454 not now"), Action.say("220 go"), Action.drop),
    )
    _ = submit("receipt", "Paid", ["ann@a.test"])
    worker = start_worker()
    expect becomes_true(30s, () => delivered_to() == ["ann@a.test"])
    expect Servers.times_heard("{prefix}.") == 1 and not worker.stderr().contains("unavailable")
  })
}

test "a server that insists on TLS gets its mail once its TLS works again" {
  with_relay(() => {
    offer_tls()
    Servers.script("STARTTLS", :drop)
    Servers.script("MAIL shop@home.test", :say("530 5.7.0 Must issue a STARTTLS command first"))
    _ = submit("receipt", "Paid", ["ann@a.test"])
    send_everything()
    expect delivered_to() == ["ann@a.test"]
  })
}

test "when TLS fails, only a demand for TLS is retried, and a refusal makes the next batch try TLS" {
  trouble = each(Action.say("454 not now"), Action.say("220 go"), Action.drop)
  point = each("MAIL shop@home.test", "RCPT ann@a.test", "DATA", ".")
  (reply, is_retried) = each(("530 5.7.0 Use TLS", true), ("554 5.7.1 No", false))
  with_relay(() => {
    offer_tls()
    Servers.script("STARTTLS", trouble)
    Servers.script(point, :say(reply))
    _ = submit("receipt", "Paid", ["ann@a.test"])
    _ = start_worker()
    wait(10s)

    offer_tls()
    _ = submit("receipt", "Paid", ["bo@a.test"])
    wait(2m)
    expect Servers.times_heard("STARTTLS") == 2 and delivered_to().has("bo@a.test")
    expect delivered_to().has("ann@a.test") == is_retried and reports().is_empty() == is_retried
  })
}
