// Helpers for the scripts that run the built program, whose path is in PROGRAM.
import exec
import net
import tasks
import /src/fountain { Source }
import /src/rank { Rank }
import /src/wire { Reply, Request, Ticket, Upload }

pub fn command(arguments: Str) -> exec.Command {
  program = Env.get("PROGRAM") else panic("PROGRAM isn't set")
  exec.any_program(program, arguments.words().map(word => Text(word)))
}

pub fn run_client(arguments: Str, port: net.Port, timeout: Duration = 100s) -> exec.RunResult {
  exec.run(command("{arguments} --server 127.0.0.1:{port}"), timeout: timeout)
}

// Starts a server on any free port, and passes it and that port to `check`.
pub fn with_server<E>(memory: Setting, check: fn(exec.Child, net.Port) fails E) {
  options = exec.Start {
    output: :pipe,
    error: :inherit,
    settings: [exec.EnvVar { name: "STET_MEMORY", value: memory }],
  }

  :started(server) = exec.start(command("serve --listen 127.0.0.1:0 --root files"), options)
    else panic("the server didn't start")
  greeting = Exec.stream(server, :output)?.next() else panic("the server didn't listen")
  (_, digits) = greeting.trim().cut_last(':')
  check(server, net.Port(digits?.to_int() else panic("the server didn't name its port")))
  if exec.stop(server, :term, 10s) is not :exited(0) { panic("the server didn't stop cleanly") }
}

// An upload that a script drives one datagram at a time.
pub type Sender { socket: net.Socket, ticket: Ticket, put: Request, source: read Source }

pub fn Sender.new(name: Str, source: Source, port: net.Port) -> Sender {
  :ok(socket) = Udp.connect("127.0.0.1", port) else panic("no socket")
  _ = Udp.write(socket, Request.hello(none).encode(wire.no_ticket))
  (ticket, :welcome(_)) = receive(socket, 10s) else panic("no welcome")
  Sender { socket, ticket, put: :put(Upload.new(name, source.manifest)), source }
}

fn receive(socket: net.Socket, limit: Duration) -> (Ticket, Reply)? {
  var datagram = List<u8>()
  _ = tasks.limit_waits(limit, () => Udp.receive(socket, edit datagram, wire.max_datagram_size))
  wire.decode_reply(datagram)
}

pub fn Sender.send(self, request: Request) { _ = Udp.write(@socket, request.encode(@ticket)) }

fn Sender.listen(self, limit: Duration) -> Reply? { (try receive(@socket, limit)).1 }

// Sends the packets of the first seeds, and waits for every 16th's count so that none is dropped.
pub fn Sender.send_first(self, count: u64) {
  var sent = Rank.new(@source.manifest.block_count())
  for seed in 0..count {
    @send(:packet(@source.packet(seed)))
    _ = sent.add(fountain.blocks_of(seed, sent.block_count))
    if seed % 16 == 15 {
      while (@listen(30s) else panic("packets got no answer")) != :progress(sent.missing) {}
    }
  }
}

// Sends a put, and returns the counts that arrive until the server has been quiet for 2 seconds.
pub fn Sender.counts(self) -> List<Int> {
  @send(@put)
  var counts = List<Int>()
  while @listen(if counts.is_empty() { 30s } else { 2s }) is some(:progress(missing)) {
    counts.push(missing)
  }

  counts
}

// Sends no packet. Its counts may only go down, and must come to rest at `missing`.
pub fn Sender.check_counts_settle_at(self, missing: Int) {
  var counts = @counts()
  while counts.last() is some(count) and count > missing { counts.append(@counts()) }

  counts.append(@counts())
  if counts.last() != missing or not counts.reversed().is_sorted() {
    panic("{missing} are missing, but the counts were {counts}")
  }
}

pub fn Sender.ending(self) -> Reply? {
  loop {
    reply = @listen(30s)
    if reply is not some(:progress(_)) { return reply }
  }
}
