import server/scenarios { CommandResult, run_command, wait, write_file }
import ./fake_server { FakeServers, Servers }
import ./scene { run_worker, start_worker, submit, with_relay }

with scenarios, Servers = FakeServers.new()

test "the backlog, the paces and the blocked list can be read beside a running worker" {
  with_relay(() => {
    Servers.script("RCPT ann@a.test", :say("451 later"))
    Servers.script("RCPT Di@b.test", :say("550 5.1.1 unknown"))
    _ = submit("receipt", "Paid", ["ann@a.test", "Di@b.test"])
    _ = submit("newsletter", "News", ["ed@down.test", "flo@down.test", "gus@b.test"])
    expect run_command("--spool spool status")
      == CommandResult { stdout: "messages: 2 new, 0 queued\n" }

    _ = start_worker()
    wait(10s)
    expect run_command("--spool spool blocked")
      == CommandResult { stdout: "di@b.test 550 5.1.1 unknown\n" }
    expect run_command("--spool spool status").stdout == """
      messages: 0 new, 2 queued
      DOMAIN     RECEIPTS  NEWSLETTERS  PACE
      a.test            1            0  one per 10ms
      down.test         0            2  full

      """
  })
}

test "a spool stays empty after a run with no mail, and a submission that's refused" {
  with_relay(() => {
    write_file("relay.json", `{"hostname":"relay.home.test","resolver":"127.0.0.1:1"}`)
    expect run_command("{run_worker} --until-empty")
      is CommandResult { exit_code: 0, stdout: "", .. }
    expect run_command("--spool spool blocked") == CommandResult {}

    write_file("list", "ann@a.test\nbo\n")
    command = "--spool spool submit --kind receipt --from shop@home.test --to-file list"
    expect run_command(command, input: "Subject: Hello\n\nHi.\n")
      == CommandResult { exit_code: 1, stderr: "relay: line 2 of list isn't an address: bo\n" }
    expect run_command("--spool spool status")
      == CommandResult { stdout: "messages: 0 new, 0 queued\n" }
  })
}

test "a spool stays empty after a submission with no recipients, or no message" {
  with_relay(() => {
    write_file(
      "relay.json",
      `{"hostname": "relay.home.test", "resolver": "127.0.0.1:1", "routes": {"a.test": "127.0.0.1:1"}}`,
    )
    expect run_command("{run_worker} --until-empty")
      is CommandResult { exit_code: 0, stdout: "", .. }

    write_file("list", "\n\n")
    command = "--spool spool submit --kind newsletter --from news@home.test"
    expect run_command("{command} --to-file list", input: "Subject: News for\n January\n\nHi.\n")
      == CommandResult { exit_code: 1, stderr: "relay: there are no recipients\n" }
    expect run_command("{command} --to ann@a.test")
      == CommandResult { exit_code: 1, stderr: "relay: the message is empty\n" }
    expect run_command("--spool spool status")
      == CommandResult { stdout: "messages: 0 new, 0 queued\n" }
  })
}

test "a wrong path isn't shown as an empty spool" {
  with_relay(() => {
    expect run_command("--spool typo {each("status", "blocked")}").exit_code == 1
  })
}
