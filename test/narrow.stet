// A narrow link for tests, which any number of clients share to reach a server on this machine. In
// each direction it sends one datagram at a time, in order, and drops any that comes while its
// queue is full.
import net
import random
import tasks

// The size of an upload's packet, which is the unit of a link's rate.
const packet_size = 1057

pub type Room = datagrams(Int) | bytes(Int)

pub data Narrow {
  rate: Int,                    // In packets a second.
  loss: F64 = 0.0,              // The chance that a datagram is lost once it has been sent.
  room: Room = :datagrams(50),  // The datagram that's being sent takes room too.
  delay: Duration = 300ms,
  put_outage: Duration = 0s,  // All puts are lost for this long, from the first one on.
  max_size: Size = 2000,      // Any larger datagram is lost.
}

data Queued { sent_at: MonotonicTime, size: Size }
data Flying { arrives_at: MonotonicTime, datagram: List<u8> }

// One direction of the link.
type Lane { queue: Deque<Queued> = Deque(), bytes: Int = 0, flying: Deque<Flying> = Deque() }

fn Lane.offer(edit self, link: Narrow, take datagram: List<u8>, is_lost: Bool) {
  now = Clock.monotonic()
  while @queue.first() is some(first) and first.sent_at <= now {
    @bytes -= first.size
    _ = @queue.pop_front()
  }

  has_room = match link.room {
    :datagrams(most) => @queue.size < most
    :bytes(most) => @bytes + datagram.size <= most
  }

  if not has_room { return }
  sent_at = (@queue.last()?.sent_at else now) + 1s * datagram.size / (packet_size * link.rate)
  @queue.push_back(Queued { sent_at, size: datagram.size })
  @bytes += datagram.size
  if not is_lost {
    @flying.push_back(Flying { arrives_at: sent_at + link.delay, datagram })
  }
}

fn Lane.time_to_next(self) -> Duration {
  if @flying.first() is some(next) { next.arrives_at - Clock.monotonic() } else { forever }
}

fn Lane.take_arrived(edit self) -> List<u8>? {
  if @time_to_next() <= 0s { @flying.pop_front()?.datagram } else { none }
}

// Returns what a request has in common with its replies. That's a hello's nonce, or else the
// ticket.
fn mark_of(datagram: [u8]) -> List<u8> {
  copy if datagram[4] is 'H' | 'w' { datagram[21..datagram.size - 4] } else { datagram[5..21] }
}

// Runs until it's canceled. Each seed gives different losses.
pub fn Narrow.run(self, own_host: net.Host, own_port: net.Port, server_port: net.Port, seed: Int) {
  socket = net.listen_udp(own_host, own_port) catch e { panic("can't listen: {e}") }
  var rng = random.new(seed), up = Lane {}, down = Lane {}
  var clients = Map<List<u8>, net.Peer>(), first_put: MonotonicTime? = none
  while not tasks.is_canceled() {
    while up.take_arrived() is some(due) { _ = Udp.send(socket, "127.0.0.1", server_port, due) }
    while down.take_arrived() is some(due) {
      if clients.get(mark_of(due)) is some(client) { _ = Udp.reply(socket, client, due) }
    }

    var datagram = List<u8>()
    patience = max(min(up.time_to_next(), down.time_to_next()), 1ms)
    :ok(_, sender) =
      tasks.limit_waits(patience, () => Udp.receive(socket, edit datagram, 2000)) else continue

    var is_lost = rng.chance(@loss) or datagram.size > @max_size
    if sender.endpoint()?.port == u16(server_port) {
      down.offer(self, datagram, is_lost)
    } else {
      clients[mark_of(datagram)] = sender
      if datagram.get(4) == 'P' {
        since = first_put else Clock.monotonic()
        first_put = since
        if Clock.monotonic() - since < @put_outage { is_lost = true }
      }

      up.offer(self, datagram, is_lost)
    }
  }
}
