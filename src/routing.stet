// Finds a destination's servers, and connects to them.
import addr
import net
import settings
import tasks
import tls
import ./config { Config }
import ./dns { Exchanger, MxAnswer }

const smtp_port: net.Port = 25
const lookup_timeout = 30s
const max_servers_tried = 5  // Each can take minutes, and anyone can publish a long list.

// Where a batch is offered: at its domain's own servers, or at the backup.
pub type Destination = domain(Text) | backup(settings.Peer)

// What the log calls it.
pub fn Destination.label(self) -> Str {
  match self {
    :domain(name) => name
    :backup(_) => "the backup"
  }
}

pub type Server =
  | routed(settings.Peer)
  | published(host: Text)  // A stranger chose this name, so it may only lead to a public address.

pub type Route = servers(List<Server>) | nowhere(why: Text) | unknown(why: Text)

pub data NotConnected { why: Text }

// The servers come in the order to try them (RFC 5321, 5.1).
pub fn find(destination: Destination, setup: Config) -> Route {
  claim if destination is :backup(peer) { result == :servers([:routed(peer)]) }

  match destination {
    :domain(domain) => find_domain(domain, setup)
    :backup(peer) => :servers([:routed(peer)])
  }
}

fn find_domain(domain: Str, setup: Config) -> Route {
  if setup.routes.get(domain) is some(peer) { return :servers([:routed(peer)]) }

  found = tasks.limit_waits(lookup_timeout, () => look_up(domain, setup.resolver)) catch _ {
    return :unknown("the DNS lookup failed")
  }

  match found {
    :no_such_domain => :nowhere("there is no such domain")
    :takes_no_mail => :nowhere("the domain takes no mail")
    :exchangers(records) =>
      :servers(hosts_to_try(domain, records).map(host => Server.published(host)))
  }
}

fn hosts_to_try(domain: Str, records: [Exchanger]) -> List<Text> {
  if records.is_empty() { return [domain] }

  // Servers of equal preference share the load.
  ranked = records.map(each => (each.preference, Random.below(1 << 30), each.host)).sorted()
  ranked.first_items(max_servers_tried).map(each => each.2)
}

// This asks over TCP, where an answer can't be cut short for its size, and is hard to forge.
fn look_up(domain: Str, resolver: settings.Peer) -> MxAnswer {
  id = u16(Random.below(1 << 16))
  query = dns.mx_query(id, domain)
  connection = net.connect(resolver.host, resolver.port)
  connection.add(concat([u16(query.size).be_bytes(), query]))

  var input = List<u8>()
  loop {
    input.append(connection.next() else fail dns.NoAnswer {})
    if input.be16(0) is some(size) and input.slice(2, 2 + Int(size)) is some(message) {
      return dns.read_mx_answer(id, message)
    }
  }
}

pub fn Server.connect(self) -> net.Conn {
  match self {
    :routed(peer) => net.connect(peer.host, peer.port) catch e { fail NotConnected { why: "{e}" } }
    :published(host) => {
      // The final dot keeps this machine's search list from being added to the name.
      name = if addr.parse(host) is none { "{host}." } else { copy host }
      :ok(connection) = Net.connect_public(name, smtp_port)
        else fail NotConnected { why: "couldn't connect to {host}" }

      connection
    }
  }
}

// Returns whether the handshake succeeded. As is usual between mail servers (RFC 7435), the
// certificate isn't checked, since the other choice is to send in the clear.
pub fn Server.secure(self, connection: net.Conn) -> Bool {
  handshake = match self {
    :routed(peer) => Tls.connect(connection, peer.host, [], Tls.any_trust(), none)
    :published(host) => tls.connect_public(connection, host, [], Tls.any_trust())
  }

  handshake is :secured
}

test "the five most preferred servers are tried, or the domain itself if it lists none" (
  _seed: u8,
) {
  records =
    [u16(60), 10, 50, 30, 20, 40].map(rank => Exchanger { preference: rank, host: "mx{rank}" })
  expect hosts_to_try("a.test", records) == ["mx10", "mx20", "mx30", "mx40", "mx50"]
  expect hosts_to_try("a.test", []) == ["a.test"]
}
