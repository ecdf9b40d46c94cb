// Runs each transfer 20 times over a narrow link, on real sockets, and prints how long they took.
// After `stet build`, build this too, so that its links keep up. Run it in an empty folder, with
// the path of tmp/main in PROGRAM and the first of 20 free ports in PORT.
import io
import net
import random
import settings
import tasks
import /test/built { run_client, with_server }
import /test/narrow { Narrow }

data Trial { link: Narrow, step: Text, limit: Duration, may_miss: Int = 0 }

fn trials() -> List<Trial> {
  half = Narrow { rate: 120, loss: 0.5 }
  by_bytes = Narrow { ..half, room: :bytes(52_850) }
  worst = Narrow { rate: 30, loss: 0.9 }
  [
    Trial { link: half, step: "put NEW --from small", limit: 15s },
    Trial { link: half, step: "put NEW --from small --rate 10000", limit: 15s },
    Trial { link: by_bytes, step: "put NEW --from small", limit: 15s },
    Trial { link: by_bytes, step: "put NEW --from small --rate 10000", limit: 15s },
    Trial { link: Narrow { ..half, rate: 30 }, step: "put NEW --from small", limit: 20s },
    Trial {
      link: Narrow { rate: 120, put_outage: 200ms },
      step: "put NEW --from small",
      limit: 10s,
    },
    Trial { link: Narrow { rate: 5000 }, step: "put NEW --from small", limit: 1500ms },
    Trial { link: worst, step: "put NEW --from files/large", limit: 150s, may_miss: 1 },
    Trial { link: worst, step: "get large --to NEW", limit: 150s, may_miss: 1 },
  ]
}

// Returns how long it took, or none if it failed.
fn Trial.run(self, name: Str, link_port: net.Port, server_port: net.Port) -> Duration? {
  began = Clock.monotonic()
  result = tasks.cancel_when(
    () => run_client(@step.replace("NEW", name), link_port, @limit),
    () => @link.run("127.0.0.1", link_port, server_port, Random.below(1 << 30)),
  ) catch _ {
    return none  // It timed out.
  }

  if result.code() == 0 { Clock.monotonic() - began } else { none }
}

fn main() {
  first_port = settings.port("PORT") else panic("PORT isn't set")
  var rng = random.new(1)
  io.make_folders("files")
  io.save("small", rng.bytes(50_000))
  io.save("files/large", rng.bytes(200_000))
  with_server("500MB", (_, port) => {
    for at, trial in trials() {
      runs = List.filled_by(20, run => run)
      at_once = if trial.step.contains("--rate") { 2 } else { 10 }
      times = tasks
        .map(runs, max_tasks: at_once, run => {
          trial.run("new-{at}-{run}", net.Port(Int(first_port) + run), port)
        })
        .filter_map(time => time?.ms())
      Console.print("{trial.link}, {trial.step}: {times.sorted()} ms")
      if times.size < runs.size - trial.may_miss { panic("only {times.size} ended in time") }
    }
  })
}
