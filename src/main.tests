// These tests run the real main on a simulated machine.
import server/scenarios { CommandResult, read_file, run_command, write_file }
import ./scene { has_spool, with_tool }

const letter = "Subject: Hello\n\nHi there.\n"
const submit_receipt = "--spool spool submit --from shop@home.test --kind receipt"

test "a submitted message waits in the inbox with its envelope" with scenarios {
  with_tool(() => {
    write_file("list", "bo@b.test\r\n\n  cy@b.test\n")
    submitted = run_command("{submit_receipt} --to ann@a.test --to-file list", input: letter)
    expect submitted.exit_code == 0

    recipients = `"recipients":["ann@a.test","bo@b.test","cy@b.test"]`
    expect read_file("spool/inbox/{submitted.stdout.trim()}")
      == "97\n\{\"sender\":\"shop@home.test\",\"kind\":\"receipt\",{recipients}}\n{letter}"
  })
}

test "a submission with a mistake in it queues nothing" with scenarios {
  with_tool(() => {
    write_file("list", "bo@b.test\nnobody\n")
    expect run_command("{submit_receipt} --to-file list", input: letter)
      == CommandResult { exit_code: 1, stderr: "relay: line 2 of list isn't an address: nobody\n" }
    expect run_command(submit_receipt, input: letter)
      == CommandResult { exit_code: 1, stderr: "relay: there are no recipients\n" }
    expect run_command("{submit_receipt} --to ann@a.test")
      == CommandResult { exit_code: 1, stderr: "relay: the message is empty\n" }
    expect run_command("{submit_receipt} --to ann", input: letter).exit_code == 2
    expect not has_spool()
  })
}

test "a mistake in any of several lists is named, and queues nothing" with scenarios {
  (options, input, complaint) = each(
    ("--to-file spoiled --to-file good", letter, "spoiled"),
    ("--to-file nowhere --to di@a.test --to-file good", letter, "nowhere"),
    ("--to-file good --to-file blank", "", "empty"),
    ("--to-file blank --to-file blank", letter, "recipients"),
  )

  with_tool(() => {
    write_file("good", "cy@a.test\n")
    write_file("spoiled", "ann@a.test\nbo\n")
    write_file("blank", "\n\n")
    ran = run_command("{submit_receipt} {options}", input: input)
    expect ran.exit_code == 1 and ran.stdout == "" and ran.stderr.contains(complaint)
    expect not has_spool()
  })
}
