// Sends an upload's packets for as long as one ticket lasts. The next ticket gets a new feed.
import ./schedule { Escort }
import ./session { Session }
import ./spout { Spout }
import ./throttle { Throttle }
import ./wire { Reply }

// Packets are wanted from the start, since an answer to the put could take many round trips.
pub type Feed { is_wanted: Bool = true, throttle: Throttle, escort: Escort }

pub fn Feed.new(now: MonotonicTime) -> Feed {
  Feed { throttle: Throttle.new(now), escort: Escort.new(now) }
}

pub fn Feed.note_reply(edit self, reply: Reply, spout: Spout, now: MonotonicTime) {
  match reply {
    // The link has repeated it. The packets flow as at first, and the escort carries on.
    :welcome(_) => self = Feed { ..Feed.new(now), escort: @escort }
    :progress(missing) => {
      @is_wanted = missing > 0
      @throttle.note_progress(spout, missing, now)
    }
    :expired | :stopped | :stored(_) | :already_stored | :refused(_) => @is_wanted = false
    :packet(_, _) | :answer(_) => {}
  }
}

pub fn Feed.send_due(edit self, line: Session, edit spout: Spout) {
  if not @is_wanted { return }
  for packet in @throttle.pour(edit spout, Clock.monotonic()) {
    line.send_packet(packet, edit @escort)
  }
}

pub fn Feed.time_to_next(self, spout: Spout, now: MonotonicTime) -> Duration {
  if @is_wanted { @throttle.time_to_next(spout, now) } else { forever }
}
