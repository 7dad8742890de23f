// Configs for scenes with a backup, in which either server may be down.
import net
import tasks
import server/scenarios { write_file }
import ./fake_server
import ./scene { listen }

pub const domain_up = 2525
pub const backup_up = 2600

// Nothing listens at these, unless a test does.
pub const domain_down = 2526
pub const backup_down = 2601

pub fn write_config(fields: Str, resolver: Int = 1) {
  start = "\"hostname\": \"relay.home.test\", \"resolver\": \"127.0.0.1:{resolver}\""
  write_file("relay.json", "\{{start}, {fields}}\n")
}

// The arguments are ports. `domain` is that of a.test's server.
pub fn configure(domain: Int, backup: Int = backup_up, resolver: Int = 53) {
  routes = "\"a.test\": \"127.0.0.1:{domain}\", \"home.test\": \"127.0.0.1:{domain_up}\""
  write_config("\"backup\": \"127.0.0.1:{backup}\", \"routes\": \{{routes}}", resolver)
}

// A report then has nowhere to go, and opens no connection.
pub fn configure_without_home(domain: Int) {
  routes = "\"a.test\": \"127.0.0.1:{domain}\""
  write_config("\"backup\": \"127.0.0.1:{backup_up}\", \"routes\": \{{routes}}", resolver: 53)
}

pub fn backup_lines(log: Str) -> List<Text> {
  log.lines().filter(line => line.contains("using the backup")).map(line => Text(line))
}

pub fn with_server_at(port: net.Port, scene: fn()) {
  listener = listen(port)
  tasks.cancel_when(scene, () => fake_server.serve(listener))
}
