// Helpers for the tests that run the real main on a simulated network, disk and clock.
import server/scenarios { TestHost, main_host, udp_connect_to, write_bytes }
import /test/relay
import /test/samples { film, put_request, song }
import ./fountain { Source }
import ./main
import ./wire { Reply, Request, Ticket }

pub const server_arguments: List<Text> = ["serve", "--listen", "0.0.0.0:8090", "--root", "files"]

// Runs the scene while the real server listens on port 8090. It has the song, and so does the
// client, as `mine`. Any `files` are written over those, and `beside` runs meanwhile.
pub fn with_server(
  options: [Text] = [],
  files: [(Str, [u8])] = [],
  beside: concurrent fn() = nothing_beside,
  scene: fn(),
) {
  contents = song()
  usual: List<(Str, [u8])> = [
    ("files/song", contents),
    ("mine", contents),
    ("empty", ""),
    // None of these may be served.
    ("files/.hidden", "x"),
    ("files/album/a", "x"),
    ("secret", "x"),
  ]

  arguments = server_arguments + options
  scenarios.run(
    main.main,
    settings: arguments.map(word => word[..]),
    files: usual + files,
    beside: beside,
    scene,
  )
}

pub fn nothing_beside() {}

pub const direct = "--server 127.0.0.1:8090"
pub const relayed = "--server 127.0.0.1:9000"

// The relay at `relayed` loses that share of the datagrams, and any that's larger than `max_size`.
pub fn with_relay(loss: F64 = 0.0, max_size: Size = 2000, scene: fn()) {
  with_server(beside: () => relay.run(9000, 8090, loss, max_size), scene)
}

// Returns the paths of all the partials on a machine's disk.
pub fn partials_on(machine: TestHost) -> List<Text> {
  machine.edit_disk(disk => disk.files.keys().filter(path => path.contains(".partial-")))
}

// The server has to leave this much of its disk free.
pub const reserved_space = 64 << 20

pub fn free_space() -> Int { main_host().edit_disk(disk => disk.free_bytes) }

// Sends a datagram, unless it's empty, and returns the next to arrive. That's empty if none does.
pub fn exchange(port_name: Str, datagram: [u8], limit: Duration = 200ms) -> List<u8> {
  write_bytes(port_name, datagram, limit).bytes()
}

// A client that the test drives one datagram at a time, from a UDP port of its own.
pub data Caller { name: Text, ticket: Ticket }

pub fn Caller.new(name: Str) -> Caller {
  udp_connect_to(name, 8090)
  reply = wire.decode_reply(exchange(name, Request.hello(none).encode(wire.no_ticket)))
  (ticket, :welcome(none)) = reply else panic("no welcome")
  Caller { name, ticket }
}

pub fn Caller.ask(self, request: Request, limit: Duration = 200ms) -> Reply? {
  @read(exchange(@name, request.encode(@ticket), limit))
}

pub fn Caller.listen(self, limit: Duration = 2s) -> Reply? { @read(exchange(@name, [], limit)) }

fn Caller.read(self, datagram: [u8]) -> Reply? {
  if datagram.is_empty() { return none }
  (ticket, reply) = wire.decode_reply(datagram) else panic("a malformed reply")
  expect ticket == @ticket
  reply
}

// An upload that the test drives one datagram at a time.
pub data Sender { caller: Caller, put: Request, source: Source }

pub fn Sender.new(name: Str, take source: Source = film(), port_name: Str = "ann") -> Sender {
  Sender { caller: Caller.new(port_name), put: put_request(name, source.manifest), source }
}

pub fn Sender.progress(self) -> Int {
  :progress(missing) = @caller.ask(@put) else panic("no progress")
  missing
}

pub fn Sender.send(self, seeds: [u64]) {
  for seed in seeds { _ = @caller.ask(:packet(@source.packet(seed))) }
}

pub fn Sender.stop(self) { expect @caller.ask(:stop) == :stopped }

pub fn Sender.ending(self) -> Reply? {
  loop {
    reply = @caller.listen()
    if reply is not some(:progress(_)) { return reply }
  }
}

// Sends packets until only that many are missing, and watches the disk meanwhile.
pub fn Sender.send_until(self, missing: Int) {
  var seed: u64 = 0
  while @caller.ask(@put) is some(:progress(count)) and count > missing {
    _ = @caller.ask(:packet(@source.packet(seed)), 5ms)
    expect free_space() >= reserved_space
    seed += 1
  }
}

// Sends that many useful packets of a new upload, and stops.
pub fn leave_partial(name: Str, source: Source, packets: Int) {
  sender = Sender.new(name, source)
  sender.send_until(source.manifest.block_count() - packets)
  sender.stop()
}
