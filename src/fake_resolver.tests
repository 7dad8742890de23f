// A DNS server for the tests. In their scenes, 127.0.0.1 counts as a public address.
import net
import tasks

// The code of a domain's answer, and its mail servers with their preferences.
fn records(domain: Str) -> (u16, List<(u16, Text)>) {
  match domain {
    "published.test" => (0, [(20, "127.0.0.1"), (10, "127.0.0.1")])
    "private.test" => (0, [(10, "127.0.0.2")])
    "null.test" => (0, [(0, "")])
    "broken.test" => (2, [])
    else => (3, [])
  }
}

pub fn serve(listener: net.Conn) {
  tasks.workers(() => listener.next_client(), client => respond(client) catch _ {})
}

fn respond(client: net.Conn) {
  var input = List<u8>()
  while input.size < 2 + Int(input.be16(0) else 0) { input.append(client.next() else return) }

  question = input[14..]
  var labels = List<Text>(), at = 0
  while question[at] > 0 {
    labels.push(question[at + 1..at + 1 + question[at]].utf8_lossy())
    at += 1 + Int(question[at])
  }

  (code, servers) = records(labels.join("."))
  var answer = copy input[2..4]
  for field in [0x8180 | code, 1, u16(servers.size), 0, 0] { answer.put_be16(field) }
  answer.extend(question)
  for (preference, host) in servers {
    var name = List<u8>()
    for label in host.split('.').filter(each => not each.is_empty()) {
      name.push(u8(label.size))
      name.extend(label)
    }

    for field in [0xc00c, 15, 1, 0, 60, u16(name.size + 3), preference] { answer.put_be16(field) }
    answer.append(name + [0])
  }

  client.add(concat([u16(answer.size).be_bytes(), answer]))
}
