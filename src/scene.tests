// Runs the real program on a simulated machine, beside the fake mail servers.
import net
import tasks
import server/scenarios { HostProcess, run_command, start_command }
import ./fake_resolver
import ./fake_server
import ./main

const config = """
  \{
    "hostname": "relay.home.test",
    "resolver": "127.0.0.1:53",
    "routes": \{"home.test": "127.0.0.1:2525", "a.test": "127.0.0.1:2525", "B.test": "127.0.0.1:2525",
      "down.test": "127.0.0.1:2526"}
  }
  """

pub const run_worker = "--spool spool run --config relay.json"

pub fn with_relay(scene: fn()) {
  scenarios.run(
    main.main,
    autostart: false,
    settings: ["STET_TREAT_AS_PUBLIC=127.0.0.1/32"],
    files: [("relay.json", config)],
    beside: serve_mail,
    scene,
  )
}

fn serve_mail() {
  _ = tasks.all(
    () => fake_server.serve(listen(2525)),
    () => fake_server.serve(listen(25)),
    () => fake_server.serve(listen(2600), "backup "),
    () => fake_resolver.serve(listen(53)),
  )
}

pub fn listen(port: net.Port) -> net.Conn {
  net.listen("127.0.0.1", port) catch e { panic("can't listen: {e}") }
}

// Returns the message's id.
pub fn submit(kind: Str, subject: Str, to: [Str]) -> Text {
  recipients = to.map(each => "--to {each}").join(" ")
  command = "--spool spool submit --from shop@home.test --kind {kind} {recipients}"
  submitted = run_command(command, input: "Subject: {subject}\n\nHi there.\n")
  expect submitted.exit_code == 0
  submitted.stdout.trim()
}

pub fn start_worker() -> HostProcess { start_command(run_worker) }

pub fn send_everything() {
  expect start_command("{run_worker} --until-empty").wait_for_exit(1h) == 0
}
