// Which refusals block an address, and what follows. session.tests draws their codes and words.
import server/scenarios { becomes_true, wait }
import ./fake_server { FakeServers, Servers, delivered_to, only_report }
import ./scene {
  blocked_addresses, idle_at_full_speed, send_everything, start_worker, status, submit, with_relay,
}

with scenarios, Servers = FakeServers.new()

test "a refusal for the sender, the relay or a full mailbox fails that delivery alone" {
  reply = each(
    "550 5.1.0 <news@home.test>: Sender address rejected: User unknown",
    "554 Service unavailable; Client host [192.0.2.1] blocked using a block list",
    "550-Verification failed\r\n550-No such user here\r\n550 Sender verify failed",
    "550 Sender verify failed",
    "550 JunkMail rejected - 192.0.2.1 is in an RBL",
    "550 Mailbox is full",
  )

  with_relay(() => {
    Servers.script("RCPT bo@a.test", :say(reply))
    _ = submit("newsletter", "News", ["ann@a.test", "bo@a.test"])
    send_everything()
    expect blocked_addresses().is_empty()
    expect delivered_to() == ["ann@a.test", "shop@home.test"]
    expect only_report().contains("refused for these addresses:\n  bo@a.test: {reply[..3]} ")

    _ = submit("receipt", "Paid", ["bo@a.test"])
    send_everything()
    expect delivered_to().last() == "bo@a.test"
  })
}

test "a refusal of the address itself blocks it" {
  with_relay(() => {
    unknown = "550 5.1.1 <bo@a.test>: Recipient address rejected: User unknown"
    Servers.script("RCPT bo@a.test", :say("{unknown} in relay recipient table"))
    Servers.script("RCPT fuller@a.test", :say("550 <fuller@a.test> No such user here"))
    Servers.script("RCPT cy@a.test", :say("550 5.4.1 Recipient address rejected: Access denied"))
    _ = submit("newsletter", "News", ["ann@a.test", "bo@a.test", "fuller@a.test", "cy@a.test"])
    send_everything()
    expect blocked_addresses() == ["bo@a.test", "cy@a.test", "fuller@a.test"]
  })
}

test "a 552 fails at once and is quoted as it was sent, wherever the address stands" {
  reply = each("552 5.2.2 Mailbox full", "552 Mailbox full", "552 5.3.4 Message too big")
  var to: List<Str> = ["full1@a.test", "full2@a.test"]
  to.insert(each(0..=2), "ann@a.test")
  with_relay(() => {
    for full in ["full1@a.test", "full2@a.test"] { Servers.script("RCPT {full}", :say(reply)) }
    _ = submit("newsletter", "News", to)
    worker = start_worker()
    wait(2s)
    expect worker.stderr().count("refused: \"{reply}\"") == 2
    expect only_report().contains("  full1@a.test: {reply}\n  full2@a.test: {reply}\n")
    expect blocked_addresses().is_empty() and status() == idle_at_full_speed
    expect to.all(each => Servers.times_heard("RCPT {each}") == 1)
  })
}

test "a blocked address isn't tried for queued mail, nor after a restart" {
  with_relay(() => {
    Servers.script("RCPT ann@a.test", :say("550 5.1.1 unknown"))
    for number in 0..5 {
      _ = submit("newsletter", "Issue {number}", ["ann@a.test", "bo@a.test"])
    }

    worker = start_worker()
    expect becomes_true(10s, () => delivered_to().count(to => to == "bo@a.test") == 5)

    worker.signal(:kill)
    _ = submit("receipt", "Paid", ["ann@a.test", "cy@a.test"])
    _ = start_worker()
    expect becomes_true(10s, () => delivered_to().has("cy@a.test"))
    expect Servers.times_heard("RCPT ann@a.test") == 1
  })
}
