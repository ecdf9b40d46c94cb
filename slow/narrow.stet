// Runs each transfer 20 times over a narrow link, on real sockets, and prints how long they took.
// After `stet build`, build this too, so that its links keep up. Run it in an empty folder, with
// the path of tmp/main in PROGRAM and the first of 20 free ports in PORT.
import io
import net
import random
import settings
import tasks
import /test/built { run_client, with_server }
import /test/narrow { Narrow }

// Any `second` step begins 3 seconds after the first, on the same link.
data Trial { link: Narrow, step: Text, second: Text? = none, limit: Duration, may_miss: Int = 0 }

fn trials() -> List<Trial> {
  half = Narrow { rate: 120, loss: 0.5 }
  by_bytes = Narrow { ..half, room: :bytes(52_850) }
  worst = Narrow { rate: 30, loss: 0.9 }
  [
    Trial { link: half, step: "put NEW --from small", limit: 15s },
    Trial { link: half, step: "put NEW --from small --rate 10000", limit: 15s },
    Trial { link: by_bytes, step: "put NEW --from small", limit: 15s },
    Trial { link: by_bytes, step: "put NEW --from small --rate 10000", limit: 15s },
    Trial { link: Narrow { ..half, rate: 30 }, step: "put NEW --from small", limit: 20s },
    Trial {
      link: Narrow { rate: 120, put_outage: 200ms },
      step: "put NEW --from small",
      limit: 10s,
    },
    Trial { link: Narrow { rate: 5000 }, step: "put NEW --from small", limit: 1500ms },
    Trial { link: worst, step: "put NEW --from files/large", limit: 150s, may_miss: 1 },
    Trial { link: worst, step: "get large --to NEW", limit: 150s, may_miss: 1 },
    Trial {
      link: worst,
      step: "put NEW --from files/large",
      second: "put NEW-2 --from small",
      limit: 200s,
      may_miss: 1,
    },
    Trial {
      link: Narrow { rate: 4, room: :bytes(52_850) },
      step: "put NEW{"x".repeat(190)} --from files/large --rate 4",
      limit: 90s,
    },
  ]
}

// Returns true if each step succeeded in time.
fn Trial.run_steps(self, name: Str, port: net.Port) -> Bool {
  var steps: List<(Duration, Text)> = [(0s, @step)]
  if @second is some(step) { steps.push((3s, step)) }

  tasks
    .map(steps, ((delay, step)) => {
      _ = tasks.sleep(delay)
      (run_client(step.replace("NEW", name), port, @limit - delay).code() == 0) catch _ { false }
    })
    .all(has_passed => has_passed)
}

// Returns how long it took, or none if it failed.
fn Trial.run(self, name: Str, link_port: net.Port, server_port: net.Port) -> Duration? {
  began = Clock.monotonic()
  has_passed = tasks.cancel_when(
    () => @run_steps(name, link_port),
    () => @link.run("127.0.0.1", link_port, server_port, Random.below(1 << 30)),
  )

  if has_passed { Clock.monotonic() - began } else { none }
}

fn main() {
  first_port = settings.port("PORT") else panic("PORT isn't set")
  var rng = random.new(1)
  io.make_folders("files")
  io.save("small", rng.bytes(50_000))
  io.save("files/large", rng.bytes(200_000))
  with_server("500MB", (_, port) => {
    for at, trial in trials() {
      runs = List.filled_by(20, run => run)

      // All the runs come from one address, which has only 16 places.
      most = if trial.second is none { 10 } else { 7 }
      at_once = if trial.step.contains("--rate 10000") { 2 } else { most }
      times = tasks
        .map(runs, max_tasks: at_once, run => {
          trial.run("new-{at}-{run}", net.Port(Int(first_port) + run), port)
        })
        .filter_map(time => time?.ms())
      Console.print("{trial.link}, {trial.step}: {times.sorted()} ms")
      if times.size < runs.size - trial.may_miss { panic("only {times.size} ended in time") }
    }
  })
}
