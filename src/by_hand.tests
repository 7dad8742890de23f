// The commands by themselves. lists.tests has what they do to the mail.
import shlex
import server/scenarios {
  CommandResult, check_all_or_nothing, check_concurrent, move_clock, write_file,
}
import ./scene { has_spool, run_on_spool, with_tool }

with scenarios

const listings: List<Text> = ["--spool spool blocked", "--spool spool unsubscribed"]

test "addresses go on and off each list, from arguments and files, whatever their case" {
  with_tool(() => {
    write_file("list", "bo@a.test\n\n ANN@a.test \nbo@A.test\n")
    write_file("bad", "bo@a.test\ncy\n")
    expect run_on_spool("block --reason 'old bounce list' --file list Cy@B.test")
      == CommandResult {}
    expect run_on_spool("unsubscribe ann@a.test di@a.test") == CommandResult {}
    expect run_on_spool("block bo@a.test ed@a.test") == CommandResult {}
    expect run_on_spool("unblock Ann@A.test di@a.test")
      == CommandResult { stderr: "relay: di@a.test wasn't blocked\n" }
    expect run_on_spool("unblock --file bad")
      == CommandResult { exit_code: 1, stderr: "relay: line 2 of bad isn't an address: cy\n" }
    expect run_on_spool("resubscribe di@a.test cy@b.test")
      == CommandResult { stderr: "relay: cy@b.test wasn't unsubscribed\n" }

    expect run_on_spool("blocked") == CommandResult {
      stdout: "bo@a.test old bounce list\ncy@b.test old bounce list\ned@a.test by hand\n",
    }

    expect run_on_spool("unsubscribed") == CommandResult { stdout: "ann@a.test by hand\n" }
    expect run_on_spool("status") == CommandResult { stdout: "messages: 0 new, 0 queued\n" }
  })
}

test "every file is read, and an address that's repeated counts once" {
  with_tool(() => {
    write_file("one", "ann@a.test\nBo@a.test\n")
    write_file("two", "bo@a.test\ncy@a.test\n")
    expect run_on_spool("block ann@a.test") == CommandResult {}
    expect run_on_spool("unblock --file one ANN@a.test --file two") == CommandResult {
      stderr: "relay: bo@a.test wasn't blocked\nrelay: cy@a.test wasn't blocked\n",
    }
  })
}

test "a command with a mistake in it makes no spool" {
  with_tool(() => {
    command = each("block", "unblock", "unsubscribe", "resubscribe")
    write_file("blank", "\n \n")
    for rest in ["", "--file blank"] {
      expect run_on_spool("{command} {rest}")
        == CommandResult { exit_code: 1, stderr: "relay: there are no addresses\n" }
    }

    expect run_on_spool("{command} ann@a.test bo").exit_code == 2
    expect run_on_spool("{command} ann@a.test --file missing").exit_code == 1
    expect not has_spool()
  })
}

test "only block and unsubscribe create a missing spool" {
  with_tool(() => {
    failed = run_on_spool(each("unblock ann@a.test", "resubscribe ann@a.test", "unsubscribed"))
    expect failed.exit_code == 1 and failed == run_on_spool("blocked") and not has_spool()
  })
}

test "a reason has up to 200 bytes, isn't blank, and has no control character" {
  with_tool(() => {
    (command, listing) = each(("block", "blocked"), ("unsubscribe", "unsubscribed"))
    longest = "é".repeat(100)
    refused: List<Text> = ["", "  ", "{longest}!", "a\nb", "a\tb", "a\u{7f}", "a\u{9b}"]
    for reason in refused {
      expect run_on_spool(shlex.join([command, "--reason", reason, "ann@a.test"])).exit_code == 2
    }

    expect not has_spool()
    expect run_on_spool("{command} --reason {longest} ann@a.test") == CommandResult {}
    expect run_on_spool(listing).stdout == "ann@a.test {longest}\n"
  })
}

test "a blank reason is named, and so is the spool that it didn't create" {
  with_tool(() => {
    refused = run_on_spool("unsubscribe --reason '  ' ann@a.test")
    expect refused.exit_code == 2 and refused.stdout == "" and refused.stderr.contains("blank")
    listed = run_on_spool("unsubscribed")
    expect listed.exit_code == 1 and listed.stdout == "" and listed.stderr.contains("inbox")
  })
}

test "changes apply in the order that they were made, even if the clock is set back" {
  with_tool(() => {
    for round in 0..6 {
      expect run_on_spool("block --reason 'round {round}' ann@a.test") == CommandResult {}
      expect run_on_spool("blocked").stdout == "ann@a.test round {round}\n"
      move_clock(-1h)
      expect run_on_spool("unblock ann@a.test") == CommandResult {}
    }
  })
}

test "a command takes effect whole or not at all" {
  set_time_limit(120s)
  with_tool(() => {
    expect run_on_spool("block ann@a.test bo@a.test") == CommandResult {}
    command = each("unsubscribe", "unblock")
    check_all_or_nothing("--spool spool {command} ann@a.test bo@a.test", reads: listings)
  })
}

test "two commands can run at once" {
  set_time_limit(120s)
  with_tool(() => {
    expect run_on_spool("block ann@a.test") == CommandResult {}
    check_concurrent(
      "--spool spool {each("block --reason first", "unblock")} ann@a.test bo@a.test",
      "--spool spool {each("block --reason second", "unblock")} ann@a.test bo@a.test cy@a.test",
      reads: listings,
    )
  })
}

test "a change survives a power cut, even if a command that was killed began the spool" {
  set_time_limit(120s)
  with_tool(() => {
    _ = simulate(() => run_on_spool("block bo@a.test"))
    expect run_on_spool("unsubscribe ann@a.test") == CommandResult {}
    scenarios.power_loss()
    expect run_on_spool("unsubscribed") == CommandResult { stdout: "ann@a.test by hand\n" }
  })
}
