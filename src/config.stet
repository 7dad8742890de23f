// The worker's config file.
import json { Json }
import settings
import smtp
import system
import ./address { Address }

// What the relay calls itself to other servers, and the domain that its reports come from.
pub type Hostname = Text where is_hostname(it), "must be a host name"

fn is_hostname(name: Str) -> Bool {
  postmaster = Address.of("postmaster@{name}") else return false
  smtp.Client.new_bounce(name, [address.for_smtp(postmaster)], smtp.Options {}) is not none
}

pub data Config {
  hostname: Hostname,
  resolver: settings.Peer,  // the DNS server to ask for MX records
  routes: Map<Text, settings.Peer>,  // These domains go to the given server, whatever DNS says.
  backup: settings.Peer?,  // It's offered the mail that a domain's own servers fail to take.
}

data ConfigFile is Json {
  hostname: Hostname,
  resolver: system.Setting,
  routes: Map<Text, system.Setting> = Map(),
  backup: system.Setting?,
}

// Call this inside `settings.load`.
pub fn read(file: Path) -> Config {
  written = settings.read_json<ConfigFile>(file)
  resolver = settings.parse_peer(written.resolver)
    else fail settings.invalid("resolver", "must be HOST:PORT")

  var routes = Map<Text, settings.Peer>()
  for domain, server in written.routes {
    routes[domain.lower_ascii()] = settings.parse_peer(server)
      else fail settings.invalid("routes", "the server for {domain} must be HOST:PORT")
  }

  backup = written.backup.map(server => {
    settings.parse_peer(server) else fail settings.invalid("backup", "must be HOST:PORT")
  })

  Config { hostname: written.hostname, resolver, routes, backup }
}
