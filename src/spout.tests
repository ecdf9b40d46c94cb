// Pours whenever the spout says to, but `late`, and counts the packets of the first two seconds.
fn count_poured(rate: Rate, late: Duration) -> Int {
  var spout = Spout.new(Source.new([]), rate), now = Clock.monotonic(), count = 0
  end = now + 2s
  while now < end {
    count += spout.pour(now).size
    now += spout.time_to_next(now) + late
  }

  count + spout.pour(end).size
}

test "199 packets a second aren't slowed by a timer that's a millisecond late" {
  expect count_poured(199, 1ms) == 1 + 2 * 199
}
