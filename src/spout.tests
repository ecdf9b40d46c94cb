// Pours whenever the spout says to, but `late`, and counts the packets of the first two seconds.
fn count_poured(rate: Rate, late: Duration) -> Int {
  var spout = Spout.new(Source.new([]), rate), now = Clock.monotonic(), count = 0
  end = now + 2s
  while now < end {
    count += spout.pour(now).size
    now += spout.time_to_next(now) + late
  }

  count + spout.pour(end).size
}

test "199 packets a second aren't slowed by a timer that's a millisecond late" {
  expect count_poured(199, 1ms) == 1 + 2 * 199
}

type SlowRate = Int where 1 <= it <= 2000
type Lateness = Int where 0 <= it <= 4000  // In microseconds.

test "any rate is kept, and not passed, by a timer that's late" (rate: SlowRate, late: Lateness) {
  // It starts with the packets of 5 ms.
  expect count_poured(rate, late * 1us) == rate.ceil_div(200) + 2 * rate
}
