// Runs the real program on a simulated machine, beside the fake mail servers.
import io
import net
import tasks
import server/scenarios { CommandResult, HostProcess, main_host, run_command, start_command }
import ./fake_resolver
import ./fake_server
import ./main

const config = """
  \{
    "hostname": "relay.home.test",
    "resolver": "127.0.0.1:53",
    "routes": \{"home.test": "127.0.0.1:2525", "a.test": "127.0.0.1:2525", "B.test": "127.0.0.1:2525",
      "down.test": "127.0.0.1:2526"}
  }
  """

pub const run_worker = "--spool spool run --config relay.json"

pub fn with_relay(scene: fn()) {
  scenarios.run(
    main.main,
    autostart: false,
    settings: ["STET_TREAT_AS_PUBLIC=127.0.0.1/32"],
    files: [("relay.json", config)],
    beside: serve_mail,
    scene,
  )
}

// For commands that need no config and no servers.
pub fn with_tool(scene: fn()) { scenarios.run(main.main, autostart: false, scene) }

fn serve_mail() {
  _ = tasks.all(
    () => fake_server.serve(listen(2525)),
    () => fake_server.serve(listen(25)),
    () => fake_server.serve(listen(2600), "backup "),
    () => fake_resolver.serve(listen(53)),
  )
}

pub fn listen(port: net.Port) -> net.Conn {
  net.listen("127.0.0.1", port) catch e { panic("can't listen: {e}") }
}

pub fn run_on_spool(command: Str) -> CommandResult { run_command("--spool spool {command}") }

// Runs a command that has to succeed, and returns what it printed.
pub fn output_of(command: Str) -> Text {
  ran = run_on_spool(command)
  expect ran is CommandResult { exit_code: 0, stderr: "", .. }
  ran.stdout
}

pub fn status() -> Text { output_of("status") }

// A domain that's been slowed would have a line of its own.
pub const idle_at_full_speed = "messages: 0 new, 0 queued\n"

pub fn blocked_listing() -> Text { output_of("blocked") }

pub fn blocked_addresses() -> List<Text> {
  blocked_listing().lines().map(line => Text(line.cut(' ').0))
}

pub fn has_spool() -> Bool { main_host().run_function(() => io.exists("spool")) }

pub fn files_in(folder: Str) -> List<Text> {
  main_host().run_function(() => io.list_names("spool/{folder}"))
}

// Returns the message's id.
pub fn submit(kind: Str, subject: Str, to: [Str]) -> Text {
  recipients = to.map(each => "--to {each}").join(" ")
  command = "--spool spool submit --from shop@home.test --kind {kind} {recipients}"
  submitted = run_command(command, input: "Subject: {subject}\n\nHi there.\n")
  expect submitted.exit_code == 0
  submitted.stdout.trim()
}

pub fn start_worker() -> HostProcess { start_command(run_worker) }

pub fn send_everything() {
  expect start_command("{run_worker} --until-empty").wait_for_exit(1h) == 0
}
