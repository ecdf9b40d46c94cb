// Decides when the client sends its request. Any datagram may be lost, so a request is repeated on
// a timer, and a put also goes just ahead of some of its packets.
import ./wire { Reply, Request }

// Until then, an answer may just be on its way. After that, the link is taken to be lossy, while
// most of the client's 30 seconds are still left for a slow one to empty its queue.
const long_silence = 5s

// How far a ticket's transfer has got, as its replies show.
type Stage =
  | unanswered
  | flowing    // The server has begun it, and it needs packets.
  | finishing  // It needs no more.

// It's for one request with one ticket, and for the hellos that follow if that ticket ends.
pub type Schedule { stage: Stage = :unanswered, last_repeat: MonotonicTime? = none }

pub fn Schedule.new() -> Schedule { Schedule {} }

pub fn Schedule.note_reply(edit self, reply: Reply) {
  if reply is :packet(_, _) | :progress(_) {
    @stage = if reply is :progress(0) { :finishing } else { :flowing }
  }
}

// ## Repeats on a timer

pub fn Schedule.note_repeat(edit self, now: MonotonicTime) { @last_repeat = now }

// Returns zero or less if the request is due, as the first is at once.
pub fn Schedule.time_to_repeat(
  self,
  request: Request,
  silence: Duration,
  now: MonotonicTime,
) -> Duration {
  last = @last_repeat else return 0s
  last + interval(request, @stage, silence >= long_silence) - now
}

// This is for a request that's no use unless its answer gets through too.
const fast_interval = 15ms
const usual_interval = 50ms

// A question may take half of the narrowest link, and a request that has packets beside it a
// quarter.
table interval(request: Request, stage: Stage, is_long_silence: Bool) -> Duration {
  :hello(_)               | _        | _     => fast_interval
  :put(_) or :question(_) | _        | true  => fast_interval
  :question(_)            | _        | false => time_on_narrowest_link(request) * 2
  _                       | :flowing | false => max(time_on_narrowest_link(request) * 4, usual_interval)
  _                       | _        | _     => usual_interval
}

// The narrowest link that README.md names carries this many bytes a second. Repeats that come
// faster pile up in its queue, and hold up whatever is sent next.
const narrowest_link = 4000

fn time_on_narrowest_link(request: Request) -> Duration {
  1s * request.encode(wire.no_ticket).size / narrowest_link
}

// ## Repeats ahead of packets

// Gets one ticket's put through a link that its own packets keep full.
//
// A put that's repeated on a timer seldom finds room in such a link's queue, but one that goes just
// ahead of a packet takes that packet's place. No packet is ever held back for it, so an upload on
// a link with room to spare isn't slowed.
pub type Escort { last_packet: MonotonicTime, packets: Int = 0 }

pub fn Escort.new(now: MonotonicTime) -> Escort { Escort { last_packet: now } }

// The first packets are those that fill the queue, so a later put has to wait behind them all.
const first_packets = 32
const packets_per_repeat = 8

// With this many to a packet, even a link of 4 packets a second passes 20 puts a second.
const max_repeats = 8

// Counts the next packet, and says how many times to repeat the put ahead of it.
pub fn Escort.lead_packet(
  edit self,
  schedule: Schedule,
  silence: Duration,
  now: MonotonicTime,
) -> Int {
  gap = now - replace(edit @last_packet, now)
  @packets += 1

  // These may crowd out the packets until the next answer. One for each millisecond is plenty.
  if silence >= long_silence { return gap.ms().clamp(1, max_repeats) }

  // Once the upload has begun, the server answers its packets too.
  if schedule.stage is not :unanswered { return 0 }

  // The share is drawn, since a fixed one can keep missing the moments when the link has room.
  Int(@packets <= first_packets or Random.below(packets_per_repeat) == 0)
}
