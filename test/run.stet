// Runs the built server and client on real sockets, for what a simulation can't show: speed, the
// largest file and a real disk. It starts in an empty folder, with the program's path in PROGRAM
// and a free port in PORT.
import exec
import io
import net
import settings
import tasks
import /src/wire { Request }
import ./built { command, run_client, with_server }
import ./relay
import ./samples { file_of, hello_line }

fn check_round_trip(name: Str, size: Size, rate: Int, port: net.Port) {
  contents = file_of(size)
  io.save("sent/{name}", contents, durable: false)
  for step in ["put {name} --from sent/{name}", "get {name} --to received/{name}"] {
    if run_client("{step} --rate {rate}", port).code() != 0 { panic("{step} failed") }
  }

  if io.read("files/{name}") != contents { panic("{name} was stored wrong") }
  if io.read("received/{name}") != contents { panic("{name} was received wrong") }
}

fn check_largest_file(port: net.Port) {
  relay_port = settings.port("PORT") else panic("PORT isn't set")
  tasks.cancel_when(
    () => check_round_trip("largest", 16 << 20, 10_000, relay_port),
    () => relay.run(relay_port, port, 0.5),
  )
}

fn partials_in(folder: Path) -> List<io.Entry> {
  entries = io.list(folder) catch io.Error { reason: :missing, .. } { [] }
  entries.filter(entry => entry.name.starts_with(".partial-"))
}

// Kills a client once the partial in that folder has 12 MiB, and returns the partial's name.
fn cut_off(step: Str, folder: Path, port: net.Port) -> Text {
  :started(client) = exec.start(
    command("{step} --rate 5000 --server 127.0.0.1:{port}"),
    exec.Start {},
  ) else panic("the client didn't start")
  for _ in 0..10_000 {
    if partials_in(folder) is [partial] and partial.stat.size >= 12 << 20 {
      _ = exec.stop(client, :kill, 10s)
      return partial.name
    }

    _ = tasks.sleep(10ms)
  }

  panic("{step} kept too little")
}

fn check_largest_file_resumes(port: net.Port) {
  put = "put resumed --from sent/largest"
  check_only_owner_can_read("files/{cut_off(put, "files", port)}")
  if run_client("{put} --rate 10000", port).code() != 0 { panic("{put} failed") }

  get = "get resumed --to received/resumed --keep kept/below"
  check_only_owner_can_read("kept/below/{cut_off(get, "kept/below", port)}")
  result = run_client("{get} --rate 10000", port)
  if result.code() != 0 or not result.unchecked_output.contains(", kept packets: 1") {
    panic("{get} didn't resume")
  }

  if io.read("received/resumed") != io.read("sent/largest") { panic("it was resumed wrong") }
  if partials_in("files").size + partials_in("kept/below").size > 0 { panic("a partial is left") }
}

fn check_refusals(port: net.Port) {
  io.save("files/too-large", List.filled((16 << 20) + 1, u8(0)), durable: false)
  _ = exec.output(exec.any_program("ln", ["-s", "../sent/largest", "files/link"]))
  _ = exec.output(exec.any_program("ln", ["-s", "../outside", "files/dangling"]))
  for step in [
    "get too-large --to copy",
    "put other --from files/too-large",
    "get link --to copy",
    "put link --from sent/largest",
    "put dangling --from sent/largest",
  ] {
    if run_client(step, port).code() != 1 { panic("{step} wasn't refused") }
  }
}

fn check_piped_upload(port: net.Port) {
  put = command("put piped --from /dev/stdin --server 127.0.0.1:{port}")
  report = exec.run(put, timeout: 100s, input: "hello").unchecked_output
  if report != "stored piped: 1 block (1 peeled, 0 by elimination), extra packets: 0\n" {
    panic("a piped file wasn't stored as it should be: {report.utf8_lossy()}")
  }

  if run_client("info piped", port).unchecked_output != hello_line {
    panic("a piped file was described wrong")
  }
}

fn check_piped_download(port: net.Port) {
  io.save("files/poem", "roses\n", durable: false)
  for to in ["/dev/stdout", "/dev/fd/1"] {
    result = run_client("get poem --to {to}", port)
    if result.code() != 0 or result.unchecked_output != "roses\n" {
      panic("{to} didn't get just the file")
    }

    if not result.error.contains("received poem: 1 block") { panic("{to} got no report") }
  }
}

// The built program may only reach the path in --to, and not its parent.
fn check_unusable_destinations(port: net.Port) {
  for to in ["none/o", "files", "files/poem/o"] {
    result = run_client("get poem --to {to}", port)
    if result.code() != 1 or not result.error.contains("can't save to") {
      panic("{to} wasn't refused before the download")
    }
  }
}

fn check_only_owner_can_read(path: Str) {
  listing = exec.output(exec.any_program("ls", ["-l", path]))
  if not listing.starts_with("-rw-------") { panic("others can read {path}") }
}

// The server once paused for a millisecond after each datagram. This usually takes 0.2 s.
fn check_datagram_speed(port: net.Port) {
  :ok(socket) = Udp.connect("127.0.0.1", port) else panic("no socket")
  tasks.limit_waits(5s, () => {
    for _ in 0..10_000 {
      var reply = List<u8>()
      _ = Udp.write(socket, Request.hello(none).encode(wire.no_ticket))
      if Udp.receive(socket, edit reply, 100) is not :ok(_, _) { panic("hellos are too slow") }
    }
  })
}

// The upload's task is stopped, and the server carries on.
fn check_out_of_memory(port: net.Port) {
  result = run_client("put other --from sent/largest", port)
  if not result.error.contains("the server failed") { panic("running out wasn't reported") }
  check_round_trip("small", 5000, 1000, port)
}

fn main() {
  io.make_folders("sent")
  io.make_folders("received")
  with_server("500MB", (_, port) => {
    check_datagram_speed(port)
    check_largest_file(port)
    check_only_owner_can_read("files/largest")
    check_largest_file_resumes(port)
    check_refusals(port)
    check_piped_upload(port)
    check_piped_download(port)
    check_unusable_destinations(port)
    tasks.each_index(40, i => check_round_trip("file-{i}", 10_001 * i, 1000, port))
  })

  with_server("30MB", (_, port) => check_out_of_memory(port))
}
