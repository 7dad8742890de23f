// The worker's config file.
import json { Json }
import settings
import system
import ./address { Address }

// What the relay calls itself to other servers, and the domain that its reports come from.
pub type Hostname = Text where Address.of("postmaster@{it}") is not none, "must be a host name"

pub data Config {
  hostname: Hostname,
  routes: Map<Text, settings.Peer>,  // the server for each of these domains
}

data ConfigFile is Json { hostname: Hostname, routes: Map<Text, system.Setting> = Map() }

// Call this inside `settings.load`.
pub fn read(file: Path) -> Config {
  written = settings.read_json<ConfigFile>(file)
  var routes = Map<Text, settings.Peer>()
  for domain, server in written.routes {
    routes[domain.lower_ascii()] = settings.parse_peer(server)
      else fail settings.invalid("routes", "the server for {domain} must be HOST:PORT")
  }

  Config { hostname: written.hostname, routes }
}
