// Gets an upload's put through a link that its own packets keep full.
//
// A put that's repeated on a timer seldom finds room in such a link's queue, but one that goes just
// ahead of a packet takes that packet's place. No packet is ever held back for it, so an upload on
// a link with room to spare isn't slowed.

// The first packets are those that fill the queue, so a later put has to wait behind them all.
const first_packets = 32
const packets_per_repeat = 8

// This leaves most of the client's 30 seconds for a slow link to empty its queue.
const long_silence = 5s

// With this many to a packet, even a link of 4 packets a second passes 20 puts a second.
const max_repeats = 8

// It's for one ticket.
pub type Escort { last_packet: MonotonicTime, packets: Int = 0, is_answered: Bool = false }

pub fn Escort.new(now: MonotonicTime) -> Escort { Escort { last_packet: now } }

// The upload has begun, so the server will answer its packets too.
pub fn Escort.note_answer(edit self) { @is_answered = true }

// Says how many times to repeat the put ahead of the next packet.
pub fn Escort.repeats_ahead(edit self, now: MonotonicTime, silence: Duration) -> Int {
  gap = now - replace(edit @last_packet, now)
  @packets += 1

  // These may crowd out the packets until the next answer. One for each millisecond is plenty.
  if silence >= long_silence { return gap.ms().clamp(1, max_repeats) }
  if @is_answered { return 0 }

  // The share is drawn, since a fixed one can keep missing the moments when the link has room.
  Int(@packets <= first_packets or Random.below(packets_per_repeat) == 0)
}
