// Times how long the client has been asking and listening without an answer.

// A client that's free to listen looks for an answer at least this often.
pub const max_wait = 50ms

// After a longer gap between two looks, it must have been busy or suspended.
const max_gap = max_wait * 2

pub type Silence { pub readonly length: Duration, pub readonly last_look: MonotonicTime }

pub fn Silence.new(now: MonotonicTime) -> Silence {
  claim result.length == 0s

  Silence { length: 0s, last_look: now }
}

// Takes note that the client is about to look for an answer.
pub fn Silence.note_look(edit self, now: MonotonicTime) {
  claim @length >= old @length and @last_look == now

  // Only time that has passed counts, and none of a gap of over a tenth of a second.
  claim @length == old @length
    or (now - old @last_look <= 100ms and @length - old @length <= now - old @last_look)

  gap = now - replace(edit @last_look, now)
  if 0s < gap <= max_gap { @length += gap }
}
