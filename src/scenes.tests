// Helpers for the tests that run the real main on a simulated network, disk and clock.
import server/scenarios { TestHost, udp_connect_to, write_bytes }
import /test/samples { song }
import ./main
import ./wire { Reply, Request, Ticket }

pub const server_arguments: List<Text> = ["serve", "--listen", "0.0.0.0:8090", "--root", "files"]

// Runs the scene while the real server listens on port 8090. It has the song, and so does the
// client, as `mine`. Any `files` are written over those, and `beside` runs meanwhile.
pub fn with_server(
  options: [Text] = [],
  files: [(Str, [u8])] = [],
  beside: concurrent fn() = nothing_beside,
  scene: fn(),
) {
  contents = song()
  usual: List<(Str, [u8])> = [
    ("files/song", contents),
    ("mine", contents),
    ("empty", ""),
    // None of these may be served.
    ("files/.hidden", "x"),
    ("files/album/a", "x"),
    ("secret", "x"),
  ]

  arguments = server_arguments + options
  scenarios.run(
    main.main,
    settings: arguments.map(word => word[..]),
    files: usual + files,
    beside: beside,
    scene,
  )
}

pub fn nothing_beside() {}

// Returns the paths of all the partials on a machine's disk.
pub fn partials_on(machine: TestHost) -> List<Text> {
  machine.edit_disk(disk => disk.files.keys().filter(path => path.contains(".partial-")))
}

// Sends a datagram, unless it's empty, and returns the next to arrive. That's empty if none does.
pub fn exchange(port_name: Str, datagram: [u8], limit: Duration = 200ms) -> List<u8> {
  write_bytes(port_name, datagram, limit).bytes()
}

// A client that the test drives one datagram at a time, from a UDP port of its own.
pub data Caller { name: Text, ticket: Ticket }

pub fn Caller.new(name: Str) -> Caller {
  udp_connect_to(name, 8090)
  reply = wire.decode_reply(exchange(name, Request.hello(none).encode(wire.no_ticket)))
  (ticket, :welcome(none)) = reply else panic("no welcome")
  Caller { name, ticket }
}

pub fn Caller.ask(self, request: Request, limit: Duration = 200ms) -> Reply? {
  @read(exchange(@name, request.encode(@ticket), limit))
}

pub fn Caller.listen(self, limit: Duration = 2s) -> Reply? { @read(exchange(@name, [], limit)) }

fn Caller.read(self, datagram: [u8]) -> Reply? {
  if datagram.is_empty() { return none }
  (ticket, reply) = wire.decode_reply(datagram) else panic("a malformed reply")
  expect ticket == @ticket
  reply
}
