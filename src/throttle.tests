import ./fountain { Source }
import ./wire { Rate }

// An upload of 1,000 blocks, with a clock of its own.
type Trial { throttle: Throttle, spout: Spout, now: MonotonicTime, missing: BlockCount }

// It has just heard its first count.
fn Trial.new(rate: Rate, missing: BlockCount = 1000) -> Trial {
  spout = Spout.new(Source.new(List.filled(1000 * fountain.block_size, u8(0))), rate)
  now = Clock.monotonic()
  var throttle = Throttle.new(now)
  throttle.note_progress(spout, missing, now)
  Trial { throttle, spout, now, missing }
}

fn Trial.hear(edit self, arrivals: Size, span: Duration = 1s) {
  @now += span
  @missing -= arrivals
  @throttle.note_progress(@spout, @missing, @now)
}

fn Trial.pace(self, later: Duration = 0s) -> Int? { @throttle.pace(@spout, @now + later) }

test "the rate is kept while one packet in 20 gets through, and otherwise 20 go for each" {
  (rate, arrivals, pace) =
    each((1000, 50, 0), (1000, 49, 980), (1000, 3, 160), (100, 3, 100), (4, 1, 0), (4, 0, 4))
  var trial = Trial.new(rate)
  trial.hear(arrivals)
  expect (trial.pace() else 0) == pace
}

test "nothing is held back before the first answer, or for 3 seconds after it" {
  trial = Trial.new(1000)
  expect Throttle.new(trial.now).pace(trial.spout, trial.now + 29s) is none
  expect trial.pace(later: 2999ms) is none and trial.pace(later: 3s) == 160
}

test "one bad span doesn't slow an upload, and one good span ends the slowing" {
  var trial = Trial.new(1000)
  trial.hear(100)
  trial.hear(0, span: 20s)
  expect trial.pace() is none
  trial.hear(0)
  expect trial.pace() == 160
  trial.hear(100)
  expect trial.pace() is none
}

test "a count that stands still near the end doesn't slow an upload" {
  var trial = Trial.new(1000, missing: 109)
  for arrivals in [100, 0, 0, 0] { trial.hear(arrivals) }

  expect trial.pace() is none
}

test "bursts keep to their pace, and leave gaps" {
  var trial = Trial.new(each(1, 7, 16, 100, 1000, 65_535))
  trial.hear(each(0, trial.spout.rate() / 200))
  pace = trial.pace() else panic("little gets through")
  end = trial.now + 1s
  var sent = 0, size = 0
  while trial.now < end {
    size = trial.throttle.pour(edit trial.spout, trial.now).size
    sent += size
    gap = trial.throttle.time_to_next(trial.spout, trial.now)
    expect gap >= 2ms and trial.throttle.pour(edit trial.spout, trial.now + gap - 1us).is_empty()
    trial.now += gap
  }

  expect sent - size <= pace <= sent
}
