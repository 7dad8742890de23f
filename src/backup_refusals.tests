// What the backup's own refusals lead to.
import server/scenarios { becomes_true, wait }
import ./backup_scene { backup_down, backup_up, configure, domain_down, domain_up, with_server_at }
import ./fake_server {
  Action, FakeServers, MessagePoint, Said, Servers, choose_pipelining, delivered_to, reports,
}
import ./scene { blocked_listing, idle_at_full_speed, start_worker, status, submit, with_relay }

with scenarios, Servers = FakeServers.new()

test "the backup's 5.1.1 and its try later count as the domain's" {
  with_relay(() => {
    configure(domain_down)
    Servers.script("backup RCPT ann@a.test", :say("550 5.1.1 No such user"))
    Servers.script("backup RCPT bo@a.test", :say("451 4.7.0 Later"))
    _ = submit("receipt", "Paid", ["ann@a.test", "bo@a.test"])
    _ = start_worker()
    wait(59s)
    expect blocked_listing() == "ann@a.test 550 5.1.1 No such user\n"
      and status().contains("one per 10ms")
    expect delivered_to().is_empty()
    expect becomes_true(2s, () => delivered_to().has("bo@a.test"))
    expect Servers.offered_to_backup() == ["ann@a.test", "bo@a.test", "bo@a.test"]
  })
}

test "the backup blocks an address with a 5.1.1, and defers one that it refuses otherwise" {
  with_relay(() => {
    configure(domain_down)
    Servers.script("backup RCPT ann@a.test", :say("550 5.1.1 No such user"))
    Servers.script("backup RCPT bo@a.test", :say("550 Unrouteable address"))
    _ = submit("receipt", "Paid", ["ann@a.test", "bo@a.test", "cy@a.test"])
    worker = start_worker()
    wait(1s)
    expect blocked_listing() == "ann@a.test 550 5.1.1 No such user\n"
      and delivered_to() == ["cy@a.test"]
    expect worker.stderr().contains(`deferred: "550 Unrouteable address"`)
    expect status().contains("1 queued") and status().contains("full")

    with_server_at(domain_down, () => {
      wait(58s)
      expect delivered_to() == ["cy@a.test"]
      wait(3s)
    })

    expect delivered_to() == ["cy@a.test", "bo@a.test", "shop@home.test"]
    expect Servers.times_heard("RCPT bo@a.test") == 1
    expect reports()[0].text.count("@a.test: ") == 1 and reports()[0].text.contains("ann@a.test: ")
  })
}

test "a newsletter that the backup won't relay waits for the domain's own server" {
  with_relay(() => {
    configure(domain_down)
    readers = List.filled_by(1000, number => "user{number}@a.test")
    if each(true, false) {
      refusal = "550 SMTP AUTH is required for message submission on port 587"
      for to in readers { Servers.script("backup RCPT {to}", :say(refusal)) }
    } else {
      for _ in 0..10 { Servers.script("backup .", :say("554 5.7.1 No")) }
    }

    _ = submit("newsletter", "News", readers.map(each => each[..]))
    worker = start_worker()
    wait(2s)
    expect blocked_listing().is_empty() and delivered_to().is_empty() and status().contains("full")
    expect worker.stderr().count("deferred: \"55") == 1000

    with_server_at(domain_down, () => wait(61s))
    expect delivered_to().sorted() == readers.sorted() and status() == idle_at_full_speed
    expect Servers.offered_to_backup().size == 1000
  })
}

test "a backup that turns the relay away doesn't slow the domain" {
  with_relay(() => {
    configure(domain_down)
    reply = each("554 No service", "421 4.7.0 Too busy")
    for _ in 0..2 { Servers.script("backup greeting", :say(reply)) }
    _ = submit("receipt", "Paid", ["ann@a.test"])
    worker = start_worker()
    wait(5s)
    expect status().contains("1 queued") and status().contains("full")
    expect Servers.times_heard("backup greeting") == 2 and worker.stderr().contains(reply)
    expect becomes_true(2s, () => delivered_to() == ["ann@a.test"])
  })
}

// What each server says to one address, if it's asked.
data Person { at_domain: Said, at_backup: Said }
type People = List<Person> where 1 <= it.size <= 5

type Fault = down | drops_at_recipient(u8) | drops_at_data
type BackupState = up | down | turns_away | has_size_limit | refuses(MessagePoint, Refusal)

type Refusal = Said where it is not :yes | :later

test "whatever each server says, a batch ends as a plain model of the rules says" (
  people: People,
  fault: Fault,
  backup: BackupState,
  has_pipelining: Bool,
) {
  to = List.filled_by(people.size, index => "user{index}@a.test")

  // The domain answers for this many before it fails.
  heard = match fault {
    :down => 0
    :drops_at_recipient(number) => Int(number) % people.size
    :drops_at_data => people.size
  }

  var offered = List<Text>(), delivered = List<Text>(), failed = List<Text>()
  var listing = "", is_slowed = false
  for index, person in people {
    var said: Said? = none  // If it stays so, they wait without slowing the domain.
    if index < heard and person.at_domain is not :yes {
      said = person.at_domain
    } else if backup is :down | :turns_away {
      if fault is not :down { said = Said.later }
    } else if backup is not :has_size_limit | :refuses(:sender, _) {
      offered.push(to[index])
      if person.at_backup is :later | :unknown or (person.at_backup is :yes and backup is :up) {
        said = person.at_backup
      }
    }

    answer = said else continue
    match answer {
      :yes => delivered.push(to[index])
      :later => is_slowed = true
      :policy => failed.push(to[index])
      :unknown | :plain_no | :null_mx => {
        failed.push(to[index])
        listing.add("{to[index]} {answer.reply}\n")
      }
    }
  }

  with_relay(() => {
    domain_port = if fault is :down { domain_down } else { domain_up }
    configure(domain_port, if backup is :down { backup_down } else { backup_up })
    match backup {
      :up | :down => {}
      :turns_away => Servers.script("backup greeting", :say("554 No service"))
      :has_size_limit => Servers.script("backup EHLO", :say("250-hello\r\n250 SIZE 10"))
      :refuses(step, refusal) => Servers.script("backup {step.key}", :say(refusal.reply))
    }

    choose_pipelining(has_pipelining)
    for index, person in people {
      action = if index < heard {
        Action.say(person.at_domain.reply)
      } else {
        Action.pause_and_drop
      }

      Servers.script("RCPT {to[index]}", action)
      Servers.script("backup RCPT {to[index]}", :say(person.at_backup.reply))
    }

    if fault is :drops_at_data and people.any(person => person.at_domain is :yes) {
      Servers.script("DATA", :pause_and_drop)
    }

    _ = submit("newsletter", "News", to.map(each => each[..]))
    worker = start_worker()
    wait(1s)
    refusals = worker.stderr().lines().filter(line => line.contains(": refused")).join("\n")
    expect to.filter(each => refusals.contains(each)) == failed
    expect Servers.offered_to_backup() == offered
    expect delivered_to().filter(each => each != "shop@home.test") == delivered
    expect blocked_listing() == listing and status().contains("one per") == is_slowed
  })
}
