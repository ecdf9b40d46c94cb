// Resumes the largest upload on a server that hardly gets to run, so that it loads for 45 seconds.
// After `stet build`, run it in an empty folder, with the path of tmp/main in PROGRAM.
import exec
import io
import random
import tasks
import /src/fountain { Source }
import /src/partial { Key, Partial }
import /test/built { Sender, run_client, with_server }

// Lets the server run for a hundredth of the time.
fn hold_up(server: exec.Child, time: Duration) {
  end = Clock.monotonic() + time
  while Clock.monotonic() < end {
    _ = Exec.signal(server, :stop, false)
    was_woken = tasks.sleep(495ms) is :woke
    _ = Exec.signal(server, :cont, false)
    if not was_woken or tasks.sleep(5ms) is not :woke { return }
  }
}

fn main() {
  var rng = random.new(1)
  io.save("film", rng.bytes(16 << 20), durable: false)
  source = Source.new(io.read("film"))

  // Of these packets, 70 are redundant.
  folder = io.Folder.open_or_create("files")
  var partial = Partial.new(Key.new(:put, "a", source.manifest))
  for seed in 0..16_384 { _ = partial.add(folder, source.packet(u64(seed))) }

  with_server("500MB", (server, port) => {
    listener = Sender.new("a", source, port)
    tasks.all(
      () => hold_up(server, 45s),
      () => listener.check_counts_settle_at(70),
      () => {
        if run_client("put a --from film", port).code() != 0 {
          panic("put didn't wait for the load")
        }
      },
    )
  })

  if io.read("files/a") != io.read("film") { panic("it was stored wrong") }
}
