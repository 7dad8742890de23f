const start = Moment.epoch()

fn new_lane() -> Lane { Lane.new(Pace.new(0, start)) }

fn Lane.add_mail(edit self, id: Str, kind: Kind, names: [Str], due: Moment = start) {
  for position, name in names { @add(kind, (due, id, position), "{name}@a.test") }
}

// Starts the next group, and describes it as in "m: ann bo". It asks for a newsletter first, so
// it's up to the lane to hold that back.
fn Lane.start_next(edit self, now: Moment = start) -> Text? {
  group = try (@start(:newsletter, now, Lists.new()) else @start(:receipt, now, Lists.new()))
  "{group.id}: {group.picks.map(pick => pick.address.cut('@').0).join(" ")}"
}

fn Lane.finish_group(edit self, group: Group) {
  for pick in group.picks { @release(group.id, pick) }
  @finish()
}

test "a receipt goes ahead of a newsletter that has waited longer" {
  var lane = new_lane()
  lane.add_mail("news", :newsletter, ["ann", "bo"])
  lane.add_mail("paid", :receipt, ["cy"], start + 1m)
  expect lane.start_next(start + 1m) == "paid: cy"
  expect lane.start_next(start + 1m) == "news: ann bo"
}

test "a receipt that isn't due for its retry holds nothing up" {
  var lane = new_lane()
  lane.add_mail("paid", :receipt, ["cy"], start + 1m)
  lane.add_mail("news", :newsletter, ["ann"])
  expect lane.start_next() == "news: ann" and lane.start_next() is none
  expect lane.next_turn(:receipt, start) == start + 1m
}

test "an address is on one connection at a time, and newsletters wait behind its receipt" {
  var lane = new_lane()
  lane.add_mail("first", :receipt, ["ann"])
  lane.add_mail("second", :receipt, ["ANN"])
  lane.add_mail("news", :newsletter, ["bo"])
  group = lane.start(:receipt, start, Lists.new()) else panic("the first receipt is due")
  expect lane.start_next() is none

  lane.finish_group(group)
  expect lane.start_next() == "second: ANN" and lane.start_next() == "news: bo"
}

test "a long list goes out a hundred at a time, on three connections" {
  var lane = new_lane()
  for position in 0..1000 {
    lane.add(:newsletter, (start, "m", position), "u{position}@a.test")
  }

  for _ in 0..3 {
    expect lane.start(:newsletter, start, Lists.new())?.picks.size == 100
  }

  expect lane.next_turn(:newsletter, start) is none
}

test "blocked addresses are set aside, and use none of a slow domain's time" {
  var lane = Lane.new(Pace.new(2000, start))
  lane.add_mail("m", :receipt, ["Ann", "bo", "cy"])
  var listed = Lists.new()
  listed.add(:blocked, "ann@a.test", "550")
  group = lane.start(:receipt, start, listed) else panic("the receipt is due")
  expect group.ruled_out == [Pick { due: start, position: 0, address: "Ann@a.test" }]
  expect group.picks == [Pick { due: start, position: 1, address: "bo@a.test" }]

  lane.finish_group(group)
  expect lane.start_next(start + 1999ms) is none and lane.start_next(start + 2s) == "m: cy"
}

test "receipts pass a busy address, even on its message, and it keeps its place" {
  var lane = new_lane()
  lane.add_mail("1", :receipt, ["ann"])
  stuck = lane.start(:receipt, start, Lists.new()) else panic("the first receipt is due")
  lane.add_mail("2", :receipt, ["Ann"])
  lane.add_mail("3", :receipt, ["bo", "ANN", "cy"])
  lane.add_mail("4", :newsletter, ["di"])
  expect lane.start_next() == "3: bo cy" and lane.start_next() is none
  expect Kind.all.all(kind => lane.next_turn(kind, start) is none)

  lane.add_mail("5", :receipt, ["ed"])
  lane.finish_group(stuck)
  expect lane.start_next() == "2: Ann" and lane.start_next() == "5: ed"
}

test "a receipt that expires while its address is busy strands none of the others" {
  var lane = new_lane(), ids: List<Str> = ["2", "3", "4"]
  lane.add_mail("1", :receipt, ["ann"])
  for id in ids { lane.add_mail(id, :receipt, ["ann"]) }
  stuck = lane.start(:receipt, start, Lists.new()) else panic("the first receipt is due")
  expect lane.start_next() is none

  is_freed_first = each(false, true)
  if is_freed_first { lane.finish_group(stuck) }
  expect lane.remove(:receipt, (start, ids.remove(each(0..3)), 0))
  if not is_freed_first { lane.finish_group(stuck) }
  for id in ids {
    group = lane.start(:receipt, start, Lists.new()) else panic("the next receipt is due")
    expect group.id == id
    lane.finish_group(group)
  }

  expect lane.is_empty()
}
