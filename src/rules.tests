// Drives the dispatcher with generated steps, and checks the rules in NOTES.md against a plain
// record of what the servers were offered and what they answered.
import bytes
import ./address { Address }
import ./answer { Answer }
import ./dispatcher { Batch, Dispatcher }
import ./envelope { Envelope, Kind }
import ./ledger { Entry, Ledger }

table Person | address: Address | mailbox: Str | domain: Str {
  ann        | "ann@a.test"     | "ann@a.test" | "a.test"
  ann_caps   | "ANN@A.test"     | "ann@a.test" | "a.test"
  bo         | "bo@a.test"      | "bo@a.test"  | "a.test"
  cy         | "cy@a.test"      | "cy@a.test"  | "a.test"
  di         | "di@a.test"      | "di@a.test"  | "a.test"
  ed         | "ed@b.test"      | "ed@b.test"  | "b.test"
}

type Said = yes | later | no_such_person | refused | not_tried

type Step =
  | submit(Kind, Person, List<Person>)
  | start_batch
  | answer(batch: u8, Said, Said)  // The first is for even picks, and the second for odd ones.
  | fail_to_connect(batch: u8)
  | wait(seconds: u8)
  | restart

// One copy of a message that somebody is owed.
data Owed { id: Text, kind: Kind, person: Person, fate: Fate = :fresh }
type Fate = fresh | deferred(at: Moment) | sending | accepted | failed

type World {
  relay: Dispatcher = Dispatcher.resume(Ledger.new(), Moment.epoch()),
  now: Moment = Moment.epoch(),
  owed: List<Owed> = [],
  blocked: Set<Text> = Set(),
  in_flight: List<Batch> = [],
  journal: List<u8> = [],
}

fn World.copy_for(self, id: Str, to: Str) -> edit Owed {
  @owed.first_where(each => each.id == id and each.person.mailbox == to.lower_ascii())
    else panic("{id} isn't for {to}")
}

fn World.submit(edit self, kind: Kind, people: [Person]) {
  id = "m{@owed.size}"
  for person in people {
    if not @owed.any(each => each.id == id and each.person.mailbox == person.mailbox) {
      @owed.push(Owed { id, kind, person })
    }
  }

  recipients: List<Address> = people.map(person => person.address)
  @relay.admit(id, Envelope { sender: "shop@home.test", kind, recipients }, @now)
}

fn World.has_waiting_receipt(self, domain: Str) -> Bool {
  @owed.any(each => {
    is_due = each.fate is :fresh or (each.fate is :deferred(at) and @now >= at + 1h)
    is_due
      and each.kind is :receipt
      and each.person.domain == domain
      and not @blocked.has(each.person.mailbox)
  })
}

fn World.start_batch(edit self) -> Bool {
  batch = @relay.next_batch(@now) else return false
  expect @in_flight.count(other => other.domain == batch.domain) < 3
  for pick in batch.picks {
    owed = copy @copy_for(batch.id, pick.address)
    expect owed.fate is :fresh | :deferred(_) and owed.person.domain == batch.domain
    expect not @blocked.has(owed.person.mailbox)
    expect owed.kind is :receipt or not @has_waiting_receipt(batch.domain)
    @copy_for(batch.id, pick.address).fate = :sending
  }

  @in_flight.push(batch)
  true
}

fn World.answer(edit self, batch: Batch, even: Said, odd: Said) {
  var answers = List<Answer>()
  for index, pick in batch.picks {
    // Nobody was blocked while this batch was on its way to them.
    expect not @blocked.has(pick.address.lower_ascii())

    (answer, fate): (Answer, Fate) = match if index % 2 == 0 { even } else { odd } {
      :yes => (:accepted, :accepted)
      :later => (:try_later("450"), :deferred(@now))
      :no_such_person => (:no_such_person("550"), :failed)
      :refused => (:refused("554"), :failed)
      :not_tried => (:not_tried, :fresh)
    }

    if answer is :no_such_person(_) { @blocked.add(pick.address.lower_ascii()) }
    @copy_for(batch.id, pick.address).fate = fate
    answers.push(answer)
  }

  @relay.settle(batch, :answered(answers), @now)
}

fn World.put_back(edit self, batch: Batch) {
  for pick in batch.picks { @copy_for(batch.id, pick.address).fate = :fresh }
}

// Starts again from just the entries that were recorded.
fn World.restart(edit self) {
  for batch in replace(edit @in_flight, []) { @put_back(batch) }
  @journal += @relay.unsaved
  var saved = Ledger.new(), at = 0
  while at < @journal.size {
    expect bytes.try_decode_at<Entry>(@journal, edit at) is some(entry) and saved.apply(entry)
  }

  expect saved == @relay.ledger
  @relay = Dispatcher.resume(saved, @now)
}

fn World.take_in_flight(edit self, choice: u8) -> Batch? {
  if @in_flight.is_empty() { none } else { @in_flight.remove(Int(choice) % @in_flight.size) }
}

test "the rules hold in any order of events, and everyone is settled in the end" (
  steps: List<Step>,
) {
  var world = World {}
  for step in steps {
    match step {
      :submit(kind, first, rest) => world.submit(kind, [first] + rest)
      :start_batch => _ = world.start_batch()
      :answer(choice, even, odd) =>
        world.answer(world.take_in_flight(choice) else continue, even, odd)
      :fail_to_connect(choice) => {
        batch = world.take_in_flight(choice) else continue
        world.put_back(batch)
        world.relay.settle(batch, :unreachable("down"), world.now)
      }
      :wait(seconds) => world.now += 1s * Int(seconds)
      :restart => world.restart()
    }
  }

  // From here on, every server accepts.
  loop {
    while world.start_batch() {}
    if world.take_in_flight(0) is some(batch) {
      world.answer(batch, :yes, :yes)
    } else {
      world.now = max(world.now, world.relay.next_time() else break)
    }
  }

  expect world.relay.ledger.blocked.keys().sorted() == world.blocked.keys().sorted()
  expect world.relay.take_settled().sorted() == world.relay.ledger.mails.keys().sorted()
  for id, message in world.relay.ledger.mails {
    for recipient in message.recipients {
      owed = world.copy_for(id, recipient.address)
      expect (recipient.status is :accepted) == (owed.fate is :accepted)
      expect owed.fate is :accepted | :failed or world.blocked.has(owed.person.mailbox)
    }
  }
}
