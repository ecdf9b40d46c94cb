// The server's way to its clients: single replies, and a line for each transfer.
import net
import tasks
import ./transfers { Transfers }
import ./wire { Reply, Request, Ticket }

// A reply that can't be sent is just one more that's lost.
pub fn send_reply(socket: net.Socket, to: net.Peer, ticket: Ticket, reply: Reply) {
  _ = Udp.reply(socket, to, reply.encode(ticket))
}

// A transfer ends if its client says nothing for this long.
const max_silence = 30s

// If the server has been held up, it gets this long to read what reached its socket meanwhile.
const catch_up_time = 100ms

// A transfer's line to its client.
pub type Link {
  socket: read net.Socket,
  client: net.Peer,
  ticket: Ticket,
  last_heard: MonotonicTime,
  last_spaced: MonotonicTime,
}

pub fn Link.new(socket: net.Socket, client: net.Peer, ticket: Ticket) -> Link {
  now = Clock.monotonic()
  Link { socket, client, ticket, last_heard: now, last_spaced: now }
}

pub fn Link.send(self, reply: Reply) { send_reply(@socket, @client, @ticket, reply) }

// Sends the reply, unless this has sent one within that time.
pub fn Link.send_spaced(edit self, reply: Reply, gap: Duration) {
  now = Clock.monotonic()
  if now - @last_spaced >= gap {
    @last_spaced = now
    @send(reply)
  }
}

// Long work keeps calling this, so that the client doesn't give up. It sends the reply four times a
// second, once the transfer has received nothing for a second.
pub fn Link.send_if_behind(edit self, reply: Reply) {
  if Clock.monotonic() - @last_heard >= 1s { @send_spaced(reply, 250ms) }
}

// The client has fallen silent, or the server is shutting down.
pub data Abandoned {}

// Returns the client's next request, or none if there's none within the timeout. Other transfers
// get a turn first, if this one has been running for a while.
pub fn Link.receive(edit self, timeout: Duration = forever) -> Request? fails Abandoned {
  claim if succeeds {
    last Transfers.next_mail(number) returned request
      and number == @ticket.number
      and request == result
  }

  _ = tasks.yield_now()
  number = @ticket.number
  patience = max_silence - (Clock.monotonic() - @last_heard)
  _ = transfers.mail_signal(number)
    .wait_until(min(timeout, patience), () => Transfers.has_mail(number))

  request = Transfers.next_mail(number)
  if request is not none { @last_heard = Clock.monotonic() }
  if tasks.is_canceled() or Clock.monotonic() - @last_heard >= max_silence { fail Abandoned {} }
  request
}

// Returns true if a packet has arrived that hasn't been received yet. It may be behind other
// requests, or still in the socket.
pub fn Link.has_packet_waiting(self) -> Bool {
  claim last Transfers.has_packet(number) returned answer
    and number == @ticket.number
    and answer == result

  number = @ticket.number
  _ = transfers.mail_signal(number).wait_until(catch_up_time, () => Transfers.has_packet(number))
  Transfers.has_packet(number)
}
