// Keeps an upload at too high a rate from shutting other commands out of a narrow link.
//
// A steady flood takes each place in the link's queue as soon as it's free. So while little gets
// through, packets go more slowly, and in bursts. Between those, requests find room in the queue,
// and what's already there keeps the link busy.
import ./fountain { BlockCount, Packet }
import ./spout { Spout, packets_per_tick }

// Each packet that gets through *warrants* sending this many. That's twice what it takes on a link
// that loses 90%, so loss alone doesn't slow an upload.
const sent_per_arrival = 20

// A burst is small enough for a link's queue to hold, and the next comes before that's empty.
const burst_size = 20
const min_bursts_per_second = 8

// What gets through is measured over a *span*, from one of the server's counts to a later one.
const min_span = 1s

// If the first span hasn't ended by then, answers are so rare that little can be getting through.
const max_first_span = 3s

data Count { at: MonotonicTime, missing: BlockCount }

// It's for one ticket.
pub type Throttle {
  span_start: Count? = none,
  warranted: Int? = none,   // In packets a second, by the better of the last two spans.
  last_warranted: Int = 0,  // The same, by the last one.
  next_burst: MonotonicTime,
}

pub fn Throttle.new(now: MonotonicTime) -> Throttle { Throttle { next_burst: now } }

pub fn Throttle.note_progress(edit self, spout: Spout, missing: BlockCount, now: MonotonicTime) {
  if @span_start is some(start) {
    span = now - start.at
    if span < min_span or missing > start.missing { return }  // A count may have been overtaken.

    latest = 1s * (start.missing - missing) * sent_per_arrival / span
    warranted = max(latest, @last_warranted)
    @warranted = warranted

    // In a file's last hundredth, most of the packets that get through may not lower the count.
    is_nearly_done = missing * 100 < spout.manifest().block_count()
    @last_warranted = if is_nearly_done { warranted } else { latest }
  }

  @span_start = Count { at: now, missing }
}

// Returns the packets a second to send in bursts, or none if the spout may flow freely. It may
// until the first answer, so a long round trip holds nothing back.
fn Throttle.pace(self, spout: Spout, now: MonotonicTime) -> Int? {
  start = try @span_start
  if @warranted is none and now - start.at < max_first_span { return none }

  warranted = @warranted else 0
  if warranted >= spout.rate() { return none }
  min(max(warranted, burst_size * min_bursts_per_second), spout.rate())
}

// Returns the packets to send now.
pub fn Throttle.pour(edit self, edit spout: Spout, now: MonotonicTime) -> List<Packet> {
  pace = @pace(spout, now) else return spout.pour(now)
  if now < @next_burst { return [] }

  // The size is drawn, or one upload's bursts could always come just after another's.
  usual = max(min(pace / min_bursts_per_second, burst_size), packets_per_tick(pace))
  spread = usual / 2
  size = usual - spread + Random.below(2 * spread + 1)
  @next_burst = now + 1s * size / pace
  spout.draw(size)
}

pub fn Throttle.time_to_next(self, spout: Spout, now: MonotonicTime) -> Duration {
  if @pace(spout, now) is none { spout.time_to_next(now) } else { @next_burst - now }
}
