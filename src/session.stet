// The client's line to the server. It gets a ticket, and repeats its request in case that's lost.
import net
import settings
import tasks
import ./fountain { Manifest, Packet }
import ./schedule { Escort, Schedule }
import ./silence { Silence }
import ./wire { Nonce, Refusal, Reply, Request, Ticket }

const max_silence = 30s

// If no stop gets through in this time, the server's own timeout ends the transfer.
const max_stop_time = 3s

pub type Failure = unreachable | no_answer | interrupted | refused(Refusal)

pub Failure is Shown {
  fn text(self) -> LogLine {
    match self {
      :unreachable => "the server can't be reached"
      :no_answer => "the server hasn't answered for {max_silence}"
      :interrupted => "interrupted"
      :refused(refusal) => "{refusal}"
    }
  }
}

// Anyone can send from the server's address, but only those who see the hello know its nonce, and
// only those who see the welcome know its ticket. Every hello of a session has the same nonce, so a
// late welcome still counts.
pub type Session {
  socket: net.Socket,
  request: Request,
  nonce: Nonce,
  ticket: Ticket? = none,
  schedule: Schedule,
  silence: Silence,
  was_busy: Bool = false,
}
  claim every method { @nonce == old @nonce }

fn Session.new(take socket: net.Socket, take request: Request) -> Session {
  // It has no ticket yet, and all of its nonce is random.
  claim result.ticket is none and last Random.bytes returned drawn and drawn.be64(0) == result.nonce

  nonce = draw_number()
  Session {
    socket,
    request,
    nonce,
    schedule: Schedule.new(),
    silence: Silence.new(Clock.monotonic()),
  }
}

// A question is no transfer, so it begins without a hello. It makes up its own ticket, which a
// stranger can no more guess than one from the server.
fn Session.for_question(take socket: net.Socket, name: Str) -> Session {
  ticket = Ticket { number: draw_number(), seal: draw_number() }
  Session { ..Session.new(socket, :question(name)), ticket }
}

fn draw_number() -> u64 { Random.bytes(8).be64(0) else panic("there are 8 bytes") }

fn connect(server: settings.Peer) -> net.Socket fails Failure {
  :ok(socket) = Udp.connect(server.host, server.port) else fail :unreachable
  socket
}

// Runs `work` on a session that keeps making this request, and then stops the transfer if the
// server hasn't ended it.
pub fn run<T: Owned>(
  server: settings.Peer,
  take request: Request,
  work: fn(edit Session) -> T fails Failure,
) -> T fails Failure {
  var session = Session.new(connect(server), request)
  answer = work(edit session) catch e {
    if e is :interrupted { as_cleanup(() => session.stop()) }
    fail e
  }

  session.stop()
  answer
}

// Asks about a file. There's no transfer to stop afterward.
pub fn ask(server: settings.Peer, name: Str) -> Manifest fails Failure {
  // It returns only an answer that the session heeded.
  claim if succeeds {
    last Session.receive returned some(:answer(manifest)) and manifest == result
  }

  var session = Session.for_question(connect(server), name)
  loop {
    if session.receive() is some(:answer(manifest)) { return manifest }
  }
}

pub fn Session.has_ticket(self) -> Bool { @ticket is not none }

// When it last began to listen for a reply.
pub fn Session.last_look(self) -> MonotonicTime { @silence.last_look }

// Sends an upload's packet, and sees to it that packets don't shut out the request.
pub fn Session.send_packet(self, take packet: Packet, edit escort: Escort) {
  for _ in 0..escort.lead_packet(@schedule, @silence.length, Clock.monotonic()) { @send(@request) }

  @send(:packet(packet))
}

// Without a ticket, it says hello instead. A request that can't be sent is just one more that's
// lost.
fn Session.send(self, request: Request) {
  datagram = if @ticket is some(ticket) {
    request.encode(ticket)
  } else {
    Request.hello(@nonce).encode(wire.no_ticket)
  }

  _ = Udp.write(@socket, datagram)
}

// Returns the server's next reply, or none if there's none for a moment. After `:expired` it begins
// a new transfer by itself, as it must if the server restarts.
pub fn Session.receive(edit self, timeout: Duration = forever) -> Reply? fails Failure {
  // It heeds only a reply that carries its own ticket, or a welcome while it has none. A welcome
  // has to repeat its nonce.
  claim before Session.note(_, noted, reply) {
    last Session.read returned some((ticket, sent))
      and (ticket, sent) == (noted, reply)
      and (old @ticket == ticket or (old @ticket is none and reply is :welcome(_)))
      and (if reply is :welcome(nonce) { nonce == old @nonce })
  }

  // It gets a ticket in no other way.
  claim if @ticket is some(ticket) and @ticket != old @ticket {
    last Session.read returned some((sent, :welcome(nonce))) and sent == ticket and nonce == @nonce
  }

  claim if succeeds and result is some(reply) { Session.note(reply: reply) called }
  claim if Session.note never called {
    @ticket == old @ticket and @silence.length >= old @silence.length
  }

  // It blames the server only after 30 seconds of asking and listening.
  claim if fails Failure.no_answer { @silence.length >= 30s }

  if tasks.is_canceled() { fail :interrupted }
  now = Clock.monotonic()
  @count_silence(now)
  @repeat_if_due(now)
  (ticket, reply) = try @read(min(timeout, @time_to_repeat(now)))
  if not @heeds(ticket, reply) { return none }
  @note(ticket, reply)
  reply
}

// Counts the time since the last look, and gives up if the silence has lasted too long.
fn Session.count_silence(edit self, now: MonotonicTime) fails Failure {
  @silence.note_look(now)
  if @silence.length >= max_silence {
    fail if @was_busy { :refused(:busy) } else { :no_answer }
  }
}

fn Session.repeat_if_due(edit self, now: MonotonicTime) {
  if @time_to_repeat(now) > 0s { return }
  @send(@request)
  @schedule.note_repeat(now)
}

fn Session.time_to_repeat(self, now: MonotonicTime) -> Duration {
  if @ticket is none {
    return @schedule.time_to_repeat(:hello(@nonce), @silence.length, now)
  }

  @schedule.time_to_repeat(@request, @silence.length, now)
}

fn Session.heeds(self, ticket: Ticket, reply: Reply) -> Bool {
  if reply is :welcome(nonce) {
    nonce == @nonce and (@ticket is none or @ticket == ticket)
  } else {
    @ticket == ticket
  }
}

// Only a reply from a transfer that has begun puts off the timeout.
fn Session.note(edit self, ticket: Ticket, reply: Reply) fails Failure {
  @was_busy = reply is :refused(:busy)
  @schedule.note_reply(reply)
  match reply {
    :welcome(_) => if @ticket is none { @take_ticket(ticket) }
    :refused(:busy) | :answer(_) => {}
    :refused(refusal) => fail :refused(refusal)
    :expired | :stored(_) | :already_stored | :stopped => @ticket = none
    :packet(_, _) | :progress(_) => @silence = Silence.new(Clock.monotonic())
  }
}

fn Session.take_ticket(edit self, ticket: Ticket) {
  @ticket = ticket
  @schedule = Schedule.new()
}

fn Session.read(self, timeout: Duration) -> (Ticket, Reply)? {
  // With no time at all, even a datagram that has arrived wouldn't be read.
  limit = timeout.clamp(1ms, silence.max_wait)
  var datagram = List<u8>()
  arrival =
    tasks.limit_waits(limit, () => Udp.receive(@socket, edit datagram, wire.max_datagram_size))
  if arrival is :ok(_, _) { wire.decode_reply(datagram) } else { none }
}

fn Session.stop(edit self) {
  @request = :stop
  @schedule = Schedule.new()
  deadline = Clock.monotonic() + max_stop_time
  while @has_ticket() and Clock.monotonic() < deadline {
    // A refusal also means that it has ended, and after any other failure there's no use going on.
    _ = @receive() catch _ { return }
  }
}
