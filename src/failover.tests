// The backup server, as the relay's users see it.
import server/scenarios { run_command, write_file }
import ./fake_server { FakeServers, Servers }
import ./scene { run_worker, with_relay }

with scenarios, Servers = FakeServers.new()

fn write_config(fields: Str) {
  write_file(
    "relay.json",
    "\{\"hostname\": \"relay.home.test\", \"resolver\": \"127.0.0.1:1\", {fields}}\n",
  )
}

test "the config may name a backup" {
  with_relay(() => {
    write_config(
      each(
        `"backup": "127.0.0.1:1"`,
        `"backup": "mail.backup.test:2525", "routes": {"a.test": "127.0.0.1:1"}`,
        `"backup": null`,
      )
    )

    ran = run_command("{run_worker} --until-empty")
    expect ran.exit_code == 0 and ran.stdout == ""
  })
}

test "a backup that isn't HOST:PORT is named, and the worker doesn't start" {
  with_relay(() => {
    value = each(`"mail.spare.test"`, `""`, `"127.0.0.1:70000"`, "2525", `["127.0.0.1:1"]`)
    write_config("\"backup\": {value}")
    ran = run_command("{run_worker} --until-empty")
    expect ran.exit_code == 1 and ran.stdout == "" and ran.stderr.contains("backup")
  })
}
