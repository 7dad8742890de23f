import server/scenarios { CommandResult, run_command, wait }
import ./fake_server { FakeServers, Servers }
import ./scene { start_worker, submit, with_relay }

with scenarios, Servers = FakeServers.new()

test "the backlog, the paces and the blocked list can be read beside a running worker" {
  with_relay(() => {
    Servers.script("RCPT ann@a.test", :say("451 later"))
    Servers.script("RCPT Di@b.test", :say("550 5.1.1 unknown"))
    _ = submit("receipt", "Paid", ["ann@a.test", "Di@b.test"])
    _ = submit("newsletter", "News", ["ed@down.test", "flo@down.test", "gus@b.test"])
    expect run_command("--spool spool status")
      == CommandResult { stdout: "messages: 2 new, 0 queued\n" }

    _ = start_worker()
    wait(10s)
    expect run_command("--spool spool blocked")
      == CommandResult { stdout: "di@b.test 550 5.1.1 unknown\n" }
    expect run_command("--spool spool status").stdout == """
      messages: 0 new, 2 queued
      DOMAIN     RECEIPTS  NEWSLETTERS  PACE
      a.test            1            0  one per 10ms
      down.test         0            2  full

      """
  })
}

test "a wrong path isn't shown as an empty spool" {
  with_relay(() => {
    expect run_command("--spool typo {each("status", "blocked")}").exit_code == 1
  })
}
