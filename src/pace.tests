const start = Moment.epoch()

test "batches that are refused together slow the domain once" {
  var pace = Pace.new(0, start)
  expect pace.connections() == 3 and pace.batch_size() == 100
  for _ in 0..3 { pace.slow_down(0, start) }
  pace.speed_up(0, 100)
  expect pace.gap == 10 and pace.next_start == start + 5s
  expect pace.connections() == 1
}

test "a slowed domain gets smaller batches, further apart" {
  var pace = Pace.new(200, start)
  expect pace.batch_size() == 10
  pace.start_batch(10, start)
  expect pace.next_start == start + 2s
}

test "the slowest domain gets back to full speed within twenty minutes" {
  var pace = Pace.new(30_000, start)
  while pace.gap > 0 {
    size = pace.batch_size()
    pace.start_batch(size, pace.next_start)
    pace.speed_up(pace.gap, size)
  }

  expect pace.next_start < start + 20m
}

test "an unreachable domain is left for longer each time, until it's reached" {
  var pace = Pace.new(0, start), pauses = List<Int>()
  for _ in 0..12 {
    now = pace.next_start
    pace.note_unreachable(now)
    pauses.push((pace.next_start - now).seconds())
  }

  expect pauses == [2, 4, 8, 16, 32, 64, 128, 256, 512, 1024, 1800, 1800]
  expect pace.connections() == 1
  pace.note_reached()
  expect pace.connections() == 3
}

test "it learns a limit that it isn't told" {
  // The domain takes this many recipients in each ten seconds, and refuses the rest.
  limit = each(1, 5, 20, 100, 500, 2000)
  var pace = Pace.new(0, start), now = start, taken = Map<Int, Int>(), accepted = 0, refused = 0
  while now < start + 2h {
    (size, gap) = (pace.batch_size(), pace.gap)
    edit used = taken.get_or_insert(now.seconds() / 10, 0)
    fits = min(size, limit - used)
    used += fits
    accepted += fits
    if now >= start + 1m { refused += size - fits }  // It has a minute to find the limit.

    pace.start_batch(size, now)
    if fits < size { pace.slow_down(gap, now) } else { pace.speed_up(gap, size) }
    now = max(now + 100ms, pace.next_start)
  }

  allowed = limit * 720
  expect accepted >= allowed * 60 / 100
  expect refused <= accepted * 15 / 100
}
