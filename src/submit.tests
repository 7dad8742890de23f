// What `submit` queues, and the mistakes that it refuses.
import server/scenarios { CommandResult, read_file, run_command, write_file }
import ./fake_server { FakeServers, Servers, delivered_to }
import ./scene { has_spool, idle_at_full_speed, send_everything, status, with_relay, with_tool }

with scenarios, Servers = FakeServers.new()

const letter = "Subject: Hello\n\nHi there.\n"
const submit_receipt = "--spool spool submit --from shop@home.test --kind receipt"

test "a submitted message waits in the inbox with its envelope" {
  with_tool(() => {
    write_file("list", "bo@b.test\r\n\n  cy@b.test\n")
    submitted = run_command("{submit_receipt} --to ann@a.test --to-file list", input: letter)
    expect submitted.exit_code == 0

    recipients = `"recipients":["ann@a.test","bo@b.test","cy@b.test"]`
    expect read_file("spool/inbox/{submitted.stdout.trim()}")
      == "97\n\{\"sender\":\"shop@home.test\",\"kind\":\"receipt\",{recipients}}\n{letter}"
  })
}

test "a mistake in a submission is named, and nothing is queued" {
  (options, input, complaint) = each(
    ("", letter, "there are no recipients"),
    ("--to-file blank", letter, "there are no recipients"),
    ("--to-file blank --to-file blank", letter, "there are no recipients"),
    ("--to-file spoiled", letter, "line 2 of spoiled isn't an address: bo"),
    ("--to-file spoiled --to-file good", letter, "line 2 of spoiled isn't an address: bo"),
    (
      "--to-file nowhere --to di@a.test --to-file good",
      letter,
      `"nowhere": no such file or folder`,
    ),
    ("--to ann@a.test", "", "the message is empty"),
    ("--to-file good --to-file blank", "", "the message is empty"),
  )

  (kind, had_spool) = (each("receipt", "newsletter"), each(false, true))
  with_relay(() => {
    if had_spool { send_everything() }
    write_file("good", "cy@a.test\n")
    write_file("spoiled", "ann@a.test\nbo\n")
    write_file("blank", "\n\n")
    command = "--spool spool submit --from shop@home.test --kind {kind} {options}"
    expect run_command(command, input: input)
      == CommandResult { exit_code: 1, stderr: "relay: {complaint}\n" }
    expect if had_spool { status() == idle_at_full_speed } else { not has_spool() }
  })
}

test "an argument that isn't an address is a mistake of usage" {
  with_tool(() => {
    expect run_command("{submit_receipt} --to ann", input: letter).exit_code == 2
    expect not has_spool()
  })
}

test "lists add up, with each other and with --to" {
  with_relay(() => {
    write_file("l1", "ann@a.test\nbo@a.test\n")
    write_file("l2", "BO@a.test\ncy@a.test\n")
    command = "--spool spool submit --from shop@home.test --kind newsletter"
    _ = run_command("{command} --to di@a.test --to-file l1 --to-file l2", input: "Hi.\n")
    send_everything()
    expect delivered_to().sorted() == ["ann@a.test", "bo@a.test", "cy@a.test", "di@a.test"]
  })
}

table Person | address: Str {
  ann        | "ann@a.test"
  ann_caps   | "ANN@A.test"
  bo         | "bo@a.test"
  cy         | "cy@b.test"
}

type Source = argument(Person) | list(List<Person>) | spoiled_list | missing_list
type Sources = List<Source> where it.size <= 5

test "however recipients are given, each gets one copy, or submit fails and nobody does" (
  sources: Sources,
) {
  with_relay(() => {
    var command = "--spool spool submit --from shop@home.test --kind newsletter"
    var named = Set<Text>(), first_bad: Text? = none
    for index, source in sources {
      file = "list{index}"
      command.add(
        if source is :argument(who) { " --to {who.address}" } else { " --to-file {file}" }
      )
      match source {
        :argument(who) => named.add(who.address.lower_ascii())
        :list(people) => {
          write_file(file, people.map(who => "{who.address}\n").join(""))
          named.extend(people.map(who => who.address.lower_ascii()))
        }
        :spoiled_list => write_file(file, "di@a.test\nnobody\n")
        :missing_list => {}
      }

      if source is :spoiled_list | :missing_list { first_bad = first_bad else file }
    }

    ran = run_command(command, input: "Hi.\n")
    send_everything()
    if first_bad is none and not named.is_empty() {
      expect ran.exit_code == 0
      expect delivered_to().map(to => to.lower_ascii()).sorted() == named.keys().sorted()
    } else {
      expect ran.exit_code == 1 and ran.stderr.contains(first_bad else "no recipients")
      expect delivered_to().is_empty()
    }
  })
}
