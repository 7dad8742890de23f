const start = Moment.epoch()

fn new_lane() -> Lane { Lane.new(Pace.new(0, start)) }

fn Lane.add_mail(edit self, id: Str, kind: Kind, names: [Str], due: Moment = start) {
  for position, name in names { @add(kind, (due, id, position), "{name}@a.test") }
}

// Starts the next group, and describes it as in "m: ann bo". It asks for a newsletter first, so
// it's up to the lane to hold that back.
fn Lane.start_next(edit self, now: Moment = start) -> Text? {
  group = try (@start(:newsletter, now, Map()) else @start(:receipt, now, Map()))
  "{group.id}: {group.picks.map(pick => pick.address.cut('@').0).join(" ")}"
}

fn Lane.finish_group(edit self, group: Group) {
  for pick in group.picks { @release(group.id, pick) }
  @finish()
}

test "a receipt goes ahead of a newsletter that has waited longer" {
  var lane = new_lane()
  lane.add_mail("news", :newsletter, ["ann", "bo"])
  lane.add_mail("paid", :receipt, ["cy"], start + 1m)
  expect lane.start_next(start + 1m) == "paid: cy"
  expect lane.start_next(start + 1m) == "news: ann bo"
}

test "a receipt that isn't due for its retry holds nothing up" {
  var lane = new_lane()
  lane.add_mail("paid", :receipt, ["cy"], start + 1m)
  lane.add_mail("news", :newsletter, ["ann"])
  expect lane.start_next() == "news: ann" and lane.start_next() is none
  expect lane.next_turn(:receipt, start) == start + 1m
}

test "an address is on one connection at a time, and newsletters wait behind its receipt" {
  var lane = new_lane()
  lane.add_mail("first", :receipt, ["ann"])
  lane.add_mail("second", :receipt, ["ANN"])
  lane.add_mail("news", :newsletter, ["bo"])
  group = lane.start(:receipt, start, Map()) else panic("the first receipt is due")
  expect lane.start_next() is none

  lane.finish_group(group)
  expect lane.start_next() == "second: ANN" and lane.start_next() == "news: bo"
}

test "a long list goes out a hundred at a time, on three connections" {
  var lane = new_lane()
  for position in 0..1000 {
    lane.add(:newsletter, (start, "m", position), "u{position}@a.test")
  }

  for _ in 0..3 {
    expect lane.start(:newsletter, start, Map())?.picks.size == 100
  }

  expect lane.next_turn(:newsletter, start) is none
}

test "blocked addresses are set aside, and use none of a slow domain's time" {
  var lane = Lane.new(Pace.new(2000, start))
  lane.add_mail("m", :receipt, ["Ann", "bo", "cy"])
  group = lane.start(:receipt, start, Map.of_pairs([("ann@a.test", "550")]))
    else panic("the receipt is due")
  expect group.blocked == [Pick { due: start, position: 0, address: "Ann@a.test" }]
  expect group.picks == [Pick { due: start, position: 1, address: "bo@a.test" }]

  lane.finish_group(group)
  expect lane.start_next(start + 1999ms) is none and lane.start_next(start + 2s) == "m: cy"
}
