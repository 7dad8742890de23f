// Drives the dispatcher with generated steps, and checks the rules in NOTES.md against a plain
// record of what the servers were offered and what they answered.
import bytes
import ./address { Address }
import ./answer { Answer }
import ./dispatcher { Batch, Dispatcher }
import ./envelope { Envelope, Kind }
import ./ledger { Entry, Ledger }
import ./lists { Change, ListName }
import ./mail { Mail, Status }
import ./outcome { Outcome }

table Person | address: Address | mailbox: Str     | domain: Str {
  ann        | "ann@a.test"     | "ann@a.test"     | "a.test"
  ann_caps   | "ANN@A.test"     | "ann@a.test"     | "a.test"
  bo         | "bo@a.test"      | "bo@a.test"      | "a.test"
  cy         | "cy@a.test"      | "cy@a.test"      | "a.test"
  di         | "di@a.test"      | "di@a.test"      | "a.test"
  ed         | "ed@b.test"      | "ed@b.test"      | "b.test"
  shop       | "shop@home.test" | "shop@home.test" | "home.test"
}

type Said =
  | yes
  | later
  | no_such_person
  | refused
  | not_tried
  | greylisted
  | not_relayed
  | unconfirmed
  | split

type Step =
  | submit(Kind, Person, List<Person>)
  | start_batch
  | start_all
  | free_crowd_connection
  | answer(batch: u8, Said, Said)  // The first is for even picks, and the second for odd ones.
  | hand_over(batch: u8)           // The server has accepted the even picks.
  | fail_to_connect(batch: u8, is_turned_away: Bool)
  | wait(seconds: u8)
  | wait_days(Days)
  | clear_settled
  | restart
  | list(ListName, Person, List<Person>)
  | unlist(ListName, Person, List<Person>)

type Days = Int where 1 <= it <= 5

// A newsletter that goes first, to this many other domains. Its batches hang until they're freed.
table Crowd   | domains: Size {
  absent      | 0
  below_limit | 79
  at_limit    | 80
  over_limit  | 82
}

// One copy of a message that somebody is owed.
data Owed {
  id: Text,
  kind: Kind,
  person: Person,
  since: Moment,
  fate: Fate = :fresh,
  was_deferred: Bool = false,
}

type Fate = fresh | deferred(at: Moment) | sending | handed_over | accepted | failed | ruled_out

type World {
  relay: Dispatcher = Dispatcher.resume(Ledger.new(), Moment.epoch()),
  now: Moment = Moment.epoch(),
  owed: List<Owed> = [],
  blocked: Map<Text, Text> = Map(),
  unsubscribed: Map<Text, Text> = Map(),
  commands: Size = 0,
  in_flight: List<Batch> = [],
  crowd: List<Batch> = [],
  troubled: Map<Text, Moment> = Map(),  // when each domain that may be slowed last ended a batch
  journal: List<u8> = [],
  cleared: Map<Text, Mail> = Map(),  // each message as it was when it left the ledger
}

fn World.copy_for(self, id: Str, to: Str) -> edit Owed {
  @owed.first_where(each => each.id == id and each.person.mailbox == to.lower_ascii())
    else panic("{id} isn't for {to}")
}

fn World.submit(edit self, kind: Kind, people: [Person]) {
  id = "m{@owed.size}"
  for person in people {
    if not @owed.any(each => each.id == id and each.person.mailbox == person.mailbox) {
      @owed.push(Owed { id, kind, person, since: @now })
    }
  }

  recipients: List<Address> = people.map(person => person.address)
  @relay.admit(id, Envelope { sender: "shop@home.test", kind, recipients }, @now)
}

fn World.start_crowd(edit self, crowd: Crowd) {
  recipients = List.filled_by(crowd.domains, number => Address("reader@d{number}.test"))
  @relay.admit("crowd", Envelope { sender: "shop@home.test", kind: :newsletter, recipients }, @now)
  while @start_batch() {}
}

fn World.run_command(edit self, list: ListName, people: [Person], is_adding: Bool) {
  @commands += 1
  reason = "command {@commands}"
  mailboxes: List<Text> = people.map(person => "{person.mailbox}")
  edit reasons = if list is :blocked { @blocked } else { @unsubscribed }
  for mailbox in mailboxes {
    if not is_adding {
      reasons.swap_remove(mailbox)
    } else if not reasons.has(mailbox) {
      reasons[mailbox] = reason
    }
  }

  action: lists.Action = if is_adding { :add(reason) } else { :remove }
  @relay.change_lists(Change { number: @commands, list, action, mailboxes })
}

// How this copy has to fail, if a list rules it out.
fn World.ruling(self, owed: Owed) -> Status? {
  match (@blocked.get(owed.person.mailbox), @unsubscribed.get(owed.person.mailbox), owed.kind) {
    (some(reason), _, _) => :failed(:blocked, reason)
    (none, some(reason), :newsletter) => :failed(:unsubscribed, reason)
    else => none
  }
}

// The relay may fail a copy at any time that a list rules it out, and that's final.
fn World.check_lists(edit self) {
  expect @relay.ledger.lists.blocked == @blocked
  expect @relay.ledger.lists.unsubscribed == @unsubscribed
  for id, message in copy @relay.ledger.mails {
    for recipient in message.recipients {
      if recipient.status is not :failed(:blocked | :unsubscribed, _) { continue }
      owed = copy @copy_for(id, recipient.address)
      if owed.fate is :ruled_out { continue }
      expect owed.fate is :fresh | :deferred(_) and @ruling(owed) == recipient.status
      @copy_for(id, recipient.address).fate = :ruled_out
    }
  }
}

fn World.is_waiting(self, owed: Owed) -> Bool {
  is_due = owed.fate is :fresh or (owed.fate is :deferred(at) and @now >= at + 1h)
  is_due and @ruling(owed) is none
}

fn World.has_waiting_receipt(self, domain: Str) -> Bool {
  @owed.any(each => @is_waiting(each) and each.kind is :receipt and each.person.domain == domain)
}

fn World.newsletters_out(self) -> Int {
  @crowd.size
    + @in_flight.count(batch => @copy_for(batch.id, batch.picks[0].address).kind is :newsletter)
}

fn World.is_busy(self, person: Person) -> Bool {
  @owed.any(each => each.person.mailbox == person.mailbox and each.fate is :sending | :handed_over)
}

// Whether some rule may be holding this copy back.
fn World.has_reason_to_wait(self, owed: Owed) -> Bool {
  domain = owed.person.domain
  batches = @in_flight.count(batch => batch.domain == domain)
  if batches == 3 { return true }
  if @troubled.get(domain) is some(last) and (batches > 0 or @now < last + 30m) { return true }

  if owed.kind is :receipt { return @is_busy(owed.person) }

  line = @owed.filter(each => each.person.domain == domain and each.fate is :fresh | :deferred(_))
  @newsletters_out() == 80 or line.any(each => each.kind is :receipt or @is_busy(each.person))
}

// Whether an earlier receipt for the same person is in line, and has never been put off.
fn World.is_out_of_turn(self, owed: Owed) -> Bool {
  @owed.any(each => {
    each.person.mailbox == owed.person.mailbox
      and each.kind is :receipt
      and each.fate is :fresh
      and not each.was_deferred
      and (each.since, each.id) < (owed.since, owed.id)
  })
}

fn World.settle(edit self, batch: Batch, outcome: Outcome) {
  is_smooth =
    outcome is :answered(answers) and answers.all(each => each is not :try_later(_) | :not_ready(_))
  if not is_smooth or @troubled.has(batch.domain) { @troubled[batch.domain] = @now }
  @relay.settle(batch, outcome, @now)
}

fn World.free_crowd_connection(edit self) {
  if @crowd.pop() is some(batch) { @settle(batch, :answered([:accepted])) }
}

fn World.start_batch(edit self) -> Bool {
  planned = @relay.next_time()
  batch = @relay.next_batch(@now) else {
    expect @owed.filter(each => @is_waiting(each) and not @has_reason_to_wait(each)) == []
    expect not (@relay.next_time() is some(next) and next <= @now)  // The couriers would spin.
    return false
  }

  expect planned is some(time) and time <= @now  // Otherwise the couriers would have slept on.
  expect @relay.ledger.mails[batch.id].kind is :receipt or @newsletters_out() < 80
  if batch.id == "crowd" {
    @crowd.push(batch)
    return true
  }

  expect @in_flight.count(other => other.domain == batch.domain) < 3
  for pick in batch.picks {
    owed = copy @copy_for(batch.id, pick.address)
    expect owed.fate is :fresh | :deferred(_) and owed.person.domain == batch.domain
    expect @ruling(owed) is none
    expect not @is_busy(owed.person) and not @is_out_of_turn(owed)
    expect owed.kind is :receipt or not @has_waiting_receipt(batch.domain)
    @copy_for(batch.id, pick.address).fate = :sending
  }

  @in_flight.push(batch)
  true
}

fn World.answer(edit self, batch: Batch, even: Said, odd: Said) {
  var answers = List<Answer>()
  for index, pick in batch.picks {
    // No refusal blocked anybody while this batch was on its way to them.
    expect @blocked.get(pick.address.lower_ascii()) != "550"

    // A server that was handed the message answers for the message, and not for the address.
    said = if index % 2 == 0 { even } else { odd }
    is_handed_over = @copy_for(batch.id, pick.address).fate is :handed_over
    (answer, fate): (Answer, Fate) = match said {
      :no_such_person | :not_tried if is_handed_over => (:accepted, :accepted)
      :yes => (:accepted, :accepted)
      :later => (:try_later("450"), :deferred(@now))
      :no_such_person => (:no_such_person("550"), :failed)
      :refused => (:refused("554"), :failed)
      :not_tried => (:not_tried, :fresh)
      :split => (:split("550"), :fresh)
      :greylisted => (:not_ready("451"), :deferred(@now))
      :not_relayed => (:not_relayed("554"), :deferred(@now))
      :unconfirmed => (:unconfirmed("lost"), :failed)
    }

    if answer is :no_such_person(_) {
      _ = @blocked.get_or_insert(pick.address.lower_ascii(), "550")
    }

    @copy_for(batch.id, pick.address).fate = fate
    if fate is :deferred(_) { @copy_for(batch.id, pick.address).was_deferred = true }
    answers.push(answer)
  }

  @settle(batch, :answered(answers))
}

fn World.hand_over(edit self, batch: Batch) {
  var taken = List<Size>()
  for index in 0..batch.picks.size by 2 {
    taken.push(index)
    @copy_for(batch.id, batch.picks[index].address).fate = :handed_over
  }

  @relay.hand_over(batch, taken)
}

fn World.is_handed_over(self, batch: Batch) -> Bool {
  @copy_for(batch.id, batch.picks[0].address).fate is :handed_over
}

// Whoever was handed the message may have it, so they're never tried again.
fn World.put_back(edit self, batch: Batch) {
  for pick in batch.picks {
    edit owed = @copy_for(batch.id, pick.address)
    owed.fate = if owed.fate is :handed_over { :failed } else { :fresh }
  }
}

// Does what the clerk does: expires old mail, reports failures, and forgets what's settled.
fn World.clear_settled(edit self) {
  @relay.expire(@now)
  @check_lists()
  for edit owed in @owed {
    if owed.fate is :fresh | :deferred(_) and @now >= owed.since + 120h { owed.fate = :failed }
  }

  for id in @relay.take_settled() {
    message = copy @relay.ledger.mails[id]
    expect not @cleared.has(id) and message.is_settled()
    @cleared[id] = message
    if message.is_report_due() {
      report = Envelope { sender: none, kind: :receipt, recipients: [Person.shop.address] }
      @owed.push(Owed { id: "about {id}", kind: :receipt, person: :shop, since: @now })
      @relay.admit_report(id, "about {id}", report, @now)
    }

    @relay.remove(id)
  }

  // Nobody waits past the five days.
  for owed in @owed {
    if owed.fate is :failed and @relay.ledger.mails.get(owed.id) is some(message) {
      expect message.recipients.any(each => {
        each.address.lower_ascii() == owed.person.mailbox and each.status is :failed(_, _)
      })
    }
  }
}

// Starts again from just the entries that were recorded.
fn World.restart(edit self) {
  for batch in replace(edit @in_flight, []) { @put_back(batch) }
  @crowd = []
  @journal += @relay.unsaved
  var saved = Ledger.new(), at = 0
  while at < @journal.size {
    expect bytes.try_decode_at<Entry>(@journal, edit at) is some(entry) and saved.apply(entry)
  }

  expect saved == @relay.ledger
  @relay = Dispatcher.resume(saved, @now)
}

fn World.take_in_flight(edit self, choice: u8) -> Batch? {
  if @in_flight.is_empty() { none } else { @in_flight.remove(Int(choice) % @in_flight.size) }
}

fn World.accept_everything(edit self) {
  loop {
    while @start_batch() {}
    if @take_in_flight(0) is some(batch) {
      @answer(batch, :yes, :yes)
    } else if not @crowd.is_empty() {
      @free_crowd_connection()
    } else {
      @now = max(@now, @relay.next_time() else break)
    }
  }
}

test "the rules hold in any order of events, and everyone is settled in the end" (
  crowd: Crowd,
  steps: List<Step>,
) {
  var world = World {}
  if crowd is not :absent { world.start_crowd(crowd) }
  for step in steps {
    match step {
      :submit(kind, first, rest) => world.submit(kind, [first] + rest)
      :start_batch => _ = world.start_batch()
      :start_all => while world.start_batch() {}
      :free_crowd_connection => world.free_crowd_connection()
      :answer(choice, even, odd) =>
        world.answer(world.take_in_flight(choice) else continue, even, odd)
      :hand_over(choice) => {
        batch = world.take_in_flight(choice) else continue
        world.hand_over(batch)
        world.in_flight.push(batch)
      }
      :fail_to_connect(choice, is_turned_away) => {
        batch = world.take_in_flight(choice) else continue
        if world.is_handed_over(batch) {
          world.answer(batch, :unconfirmed, :later)
        } else {
          world.put_back(batch)
          world.settle(
            batch,
            if is_turned_away { :turned_away("421") } else { :unreachable("down") },
          )
        }
      }
      :wait_days(days) => world.now += 24h * days
      :clear_settled => world.clear_settled()
      :wait(seconds) => world.now += 1s * Int(seconds)
      :restart => world.restart()
      :list(list, first, rest) => world.run_command(list, [first] + rest, is_adding: true)
      :unlist(list, first, rest) => world.run_command(list, [first] + rest, is_adding: false)
    }

    world.check_lists()
  }

  // From here on, every server accepts.
  world.accept_everything()
  world.check_lists()

  // The first round queues the last reports, and the second clears those.
  for _ in 0..2 {
    world.clear_settled()
    world.accept_everything()
  }

  expect world.relay.ledger.mails.is_empty()
  expect world.owed.all(owed => world.cleared.has(owed.id))
  for id, message in world.cleared {
    if id == "crowd" { continue }
    has_failures = world.owed.any(owed => owed.id == id and owed.fate is not :accepted)
    expect world.cleared.has("about {id}") == (has_failures and not id.starts_with("about"))
    for recipient in message.recipients {
      owed = world.copy_for(id, recipient.address)
      expect (recipient.status is :accepted) == (owed.fate is :accepted)
      expect owed.fate is :accepted | :failed | :ruled_out
    }
  }
}
