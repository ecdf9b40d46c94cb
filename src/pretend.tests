// A pretend server on port 9001, for the tests of the real client.
import net
import tasks
import server/scenarios { main_host, udp_listen_at }
import ./scenes
import ./wire { Nonce, Reply, Request, Ticket }

const port_number = 9001

// It gives every client this ticket.
pub const own_ticket = Ticket { number: 1, seal: 2 }

// ## One datagram at a time

pub fn listen() { udp_listen_at("pretend", port_number) }

// Sends any reply to the client, and returns the next request, if one comes in time.
pub fn exchange(
  reply: Reply?,
  ticket: Ticket = own_ticket,
  limit: Duration = 1s,
) -> (Ticket, Request)? {
  datagram = scenes.exchange("pretend", reply?.encode(ticket) else [], limit)
  if datagram.is_empty() { return none }
  wire.decode_request(datagram) else panic("a malformed request")
}

// If a request is waiting, it's passed over.
pub fn say(reply: Reply, ticket: Ticket = own_ticket) { _ = exchange(reply, ticket, 1ms) }

pub fn hear(limit: Duration = 1s) -> (Ticket, Request)? { exchange(none, limit: limit) }

pub fn hears_nothing() -> Bool { hear(200ms) is none }

pub fn skip_waiting() {
  while not hears_nothing() {}
}

// Sends the reply, and expects a request.
pub fn answer(reply: Reply) -> Request { exchange(reply)?.1 else panic("no request") }

// Expects a hello, and returns its nonce.
pub fn next_hello() -> Nonce {
  (ticket, :hello(some(nonce))) = hear() else panic("no hello with a nonce")
  expect ticket == wire.no_ticket
  nonce
}

// Passes over any other requests.
pub fn welcome_next_hello() {
  loop {
    (_, request) = hear(5s) else panic("no hello")
    if request is :hello(nonce) { return say(:welcome(nonce)) }
  }
}

// Welcomes each hello, and returns the first request that isn't one.
pub fn next_request() -> Request {
  loop {
    (_, request) = hear() else panic("no request")
    :hello(nonce) = request else return request
    say(:welcome(nonce))
  }
}

// ## Every datagram, with its time
// This is in place of `listen`, whose steps are too slow to time a client by.

pub data Heard { at: Duration, request: Request }

// Plays a server for that long, and returns what it heard. `respond` chooses each reply.
pub fn record(time: Duration, respond: fn(Request) -> Reply?) -> List<Heard> {
  main_host().run_function(() => {
    socket = net.listen_udp("127.0.0.1", port_number) catch e { panic("can't listen: {e}") }
    began = Clock.monotonic()
    var heard = List<Heard>()
    while Clock.monotonic() - began < time {
      var datagram = List<u8>()
      time_left = began + time - Clock.monotonic()
      :ok(_, client) =
        tasks.limit_waits(time_left, () => Udp.receive(socket, edit datagram, 2000)) else break
      (_, request) = wire.decode_request(datagram) else panic("a malformed request")
      if respond(request) is some(reply) { _ = Udp.reply(socket, client, reply.encode(own_ticket)) }

      heard.push(Heard { at: Clock.monotonic() - began, request })
    }

    heard
  })
}

// Welcomes each hello, and gives that reply to each get or put.
pub fn welcome_or(reply: Reply?, request: Request) -> Reply? {
  match request {
    :hello(nonce) => :welcome(nonce)
    :get(_) | :put(_) => reply
    :packet(_) | :stop | :question(_) => none
  }
}
