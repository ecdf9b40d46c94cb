// These tests run the real client against the real server, over a narrow link. slow/narrow.stet
// runs the costly ones more often, and on real sockets.
import random
import server/scenarios {
  HostProcess, becomes_true, checkpoint, host, kill, main_host, read_file_bytes, start,
  start_command, wait, write_file,
}
import /test/narrow { Narrow, Room }
import /test/samples { file_of, hello_line, survey }
import ./fountain { Source }
import ./scenes { leave_partial, partials_on, server_arguments, with_server }

with scenarios

// The client has a file of that size called `mine`, and the server has it as `song`.
fn with_link(link: Narrow, seed: Int, size: Size = 50_000, scene: fn()) {
  contents = file_of(size)
  files: List<(Str, [u8])> = [("mine", contents), ("files/song", contents)]
  with_server(files: files, beside: () => link.run("0.0.0.0", 9000, 8090, seed), scene)
}

const put = "put a --from mine --server 127.0.0.1:9000"

fn start_on_link(command: Str) -> HostProcess { start_command("{command} --server 127.0.0.1:9000") }

fn expect_stored_within(limit: Duration, options: Str = "") {
  expect start_command("{put} {options}").wait_for_exit(limit) == 0
  expect read_file_bytes("files/a") == read_file_bytes("mine")
}

test "at 120 a second with half lost, a put at the default rate takes under 15 seconds" {
  link = Narrow { rate: 120, loss: 0.5, room: each(:datagrams(50), :bytes(52_850)) }
  with_link(link, each(0..20), () => expect_stored_within(15s))
}

test "at 120 a second with half lost, a put at 10,000 takes under 15 seconds" {
  set_time_limit(120s)
  link = Narrow { rate: 120, loss: 0.5, room: each(:datagrams(50), :bytes(52_850)) }
  with_link(link, each(0..2), () => expect_stored_within(15s, "--rate 10000"))
}

test "at 30 a second with half lost, a put takes under 20 seconds" {
  with_link(Narrow { rate: 30, loss: 0.5 }, each(0..20), () => expect_stored_within(20s))
}

test "at 30 a second with half lost, a put that resumes takes under 20 seconds" {
  with_link(Narrow { rate: 30, loss: 0.5 }, each(0..20), () => {
    leave_partial("a", Source.new(file_of(50_000)), 20)
    since = checkpoint()
    expect_stored_within(20s)
    expect since.was_logged("kept packets: 20")
  })
}

test "at 30 a second with 90% lost, a put of 200,000 bytes takes under 150 seconds" {
  set_time_limit(120s)
  with_link(Narrow { rate: 30, loss: 0.9 }, each(0..2), 200_000, () => expect_stored_within(150s))
}

test "at 30 a second with 90% lost, a get of 200,000 bytes takes under 150 seconds" {
  set_time_limit(120s)
  with_link(Narrow { rate: 30, loss: 0.9 }, 0, 200_000, () => {
    expect start_command("get song --to copy --server 127.0.0.1:9000").wait_for_exit(150s) == 0
    expect read_file_bytes("copy") == file_of(200_000)
  })
}

test "a put takes under 10 seconds if the link is full by the time that it passes puts" {
  // Each delay lines the client's timers up differently with the link's.
  link = Narrow { rate: 120, put_outage: 200ms, delay: 300ms + each(0..10) * 1ms }
  with_link(link, 0, () => expect_stored_within(10s))
}

test "with room to spare, a put of 50,000 bytes takes under 1.5 seconds" {
  with_link(Narrow { rate: 5000 }, 0, () => expect_stored_within(1500ms))
}

test "a put at too high a rate still gives up, if nothing or no packet gets through" {
  set_time_limit(120s)
  (link, seconds, why) = each(
    (Narrow { rate: 30, loss: 1.0 }, 30, "hasn't answered"),
    (Narrow { rate: 30, max_size: 599 }, 120, "no packet has reached the server"),
  )

  with_link(link, 0, () => {
    process = start_command("{put} --rate 100")
    expect process.wait_for_exit(seconds * 1s - 100ms) is none and process.wait_for_exit(5s) == 1
    expect process.stderr().contains(why)
  })
}

// The time that a file's packets take at that rate, with a few extra ones.
fn time_to_send(size: Size, rate: Int, loss: F64 = 0.0) -> Duration {
  packets = F64(size.ceil_div(fountain.block_size) + 5)
  (1000.0 * packets / (F64(rate) * (1.0 - loss))).to_int_clamped(0, 1 << 30) * 1ms
}

test "on any narrow link, too high a rate makes a put neither fail nor take much longer" {
  set_time_limit(120s)
  link = Narrow {
    rate: each(4, 10, 30),
    loss: each(0.0, 0.5, 0.9),
    room: each(:datagrams(50), :bytes(52_850)),
    put_outage: each(0s, 1s),
  }

  size = each(1000, 20_000)
  with_link(link, 0, size, () => {
    if size > 1000 and each(true, false) { leave_partial("a", Source.new(file_of(size)), 10) }

    // The right rate leaves room for the repeated puts. An upload may also have to wait once for a
    // full queue to empty, and for answers that are lost.
    limit = time_to_send(size, link.rate - 2, link.loss) * 3 / 2 + 50s / link.rate + 10s
    expect_stored_within(limit, "--rate {link.rate * 10}")
  })
}

test "a put at too high a rate resumes promptly after a restart of the server" {
  with_link(Narrow { rate: 30, loss: 0.5 }, each(0..5), () => {
    laptop = host("laptop")
    laptop.write_file("mine", file_of(50_000))
    process =
      laptop.start_command("put a --from mine --rate 300 --server {main_host().address()}:9000")
    wait(2500ms)
    kill()
    wait(each(0s, 10s))
    start(server_arguments)
    expect process.wait_for_exit(10s) == 0 and read_file_bytes("files/a") == file_of(50_000)
  })
}

test "with room to spare, a put never waits for an answer, however long the round trip" {
  link = Narrow { rate: 250, delay: each(0ms, 300ms, 2s, 5s) }
  with_link(link, 0, 500_000, () => {
    // One round trip gets the ticket, and the other is the last packet's and the confirmation's.
    expect_stored_within(link.delay * 4 + time_to_send(500_000, 200) + 150ms, "--rate 200")
  })
}

test "with room to spare, a put keeps its rate, even with 90% lost" {
  set_time_limit(120s)
  with_link(Narrow { rate: 5000, loss: 0.9 }, each(0..3), 1_000_000, () => {
    process = start_command(put)
    expect becomes_true(30s, () => not partials_on(main_host()).is_empty())
    expect becomes_true(time_to_send(1_000_000, 1000, 0.9) + 1500ms, () => {
      read_file_bytes("files/a") is not none
    })

    expect process.wait_for_exit(30s) == 0
  })
}

// ## Long delays

const transfers: List<Text> = ["put copy --from mine", "get song --to files/copy"]

test "a lone transfer works with a delay of 7 seconds each way" {
  with_link(Narrow { rate: 5000, delay: 7s }, 0, () => {
    expect start_on_link("{each(transfers)} --rate 100").wait_for_exit(60s) == 0
    expect read_file_bytes("files/copy") == file_of(50_000)
  })
}

test "a transfer gives up after 30 seconds with a delay of 8 seconds each way" {
  with_link(Narrow { rate: 5000, delay: 8s }, 0, () => {
    process = start_on_link("{each(transfers)} --rate 100")
    expect process.wait_for_exit(29_900ms) is none and process.wait_for_exit(1s) == 1
    expect process.stderr() == "error: the server hasn't answered for 30s\n"
  })
}

test "info takes one round trip with a delay of 7 or 8 seconds each way" {
  delay = each(7s, 8s)
  with_link(Narrow { rate: 5000, delay }, 0, () => {
    since = checkpoint()
    expect_info_within(delay * 2 + 100ms)
    expect (checkpoint().at - since.at) * 1ms >= delay * 2
  })
}

// ## Sharing the link

test "at 30 a second with 90% lost, a put that begins during another is stored too" {
  set_time_limit(120s)
  options = each("", "--rate 30")
  seed = if options.is_empty() { each(0..20) } else { 0 }
  with_link(Narrow { rate: 30, loss: 0.9 }, seed, () => {
    write_file("mid", file_of(200_000))
    since = checkpoint()
    first = start_on_link("put a --from mid {options}")
    wait(3s)
    second = start_on_link("put b --from mine {options}")
    expect second.wait_for_exit(197s) == 0 and first.wait_for_exit(200s) == 0
    expect checkpoint().at - since.at <= 200_000
    expect read_file_bytes("files/a") == file_of(200_000)
    expect read_file_bytes("files/b") == file_of(50_000)
  })
}

test "uploads in a row are all stored, behind a queue of up to 15 seconds" {
  set_time_limit(120s)
  link = Narrow { rate: 4, room: each(:datagrams(50), :datagrams(60), :bytes(63_420)) }
  with_link(link, 0, () => {
    for name in ["a", "b", "c", "d"] {
      expect start_on_link("put {name} --from mine").wait_for_exit(60s) == 0
      expect read_file_bytes("files/{name}") == file_of(50_000)
    }
  })
}

fn pick<T: Copy>(edit rng: random.Rng, choices: [T]) -> T { choices[rng.below(choices.size)] }

// Draws a link from the edge of what README.md says that two commands can share.
fn draw_link(edit rng: random.Rng) -> Narrow {
  (rate, loss) = pick(edit rng, [(4, 0.0), (4, 0.5), (8, 0.75), (30, 0.5), (30, 0.9), (120, 0.9)])
  Narrow { rate, loss, room: pick(edit rng, [Room.datagrams(50), :bytes(52_850)]) }
}

test "a put of any name and rate makes no other command fail, whenever that begins" {
  set_time_limit(120s)
  seed = each(0..30)
  var rng = random.new(seed)
  link = draw_link(edit rng)
  rate = link.rate * pick(edit rng, [1, 3, 10, 30])
  head_start = rng.below(10_000) * 1ms
  other =
    pick(edit rng, ["put bNAME --from files/song", "get sNAME --to copy --rate 3", "info sNAME"])
  name = "x".repeat(pick(edit rng, [0, 50, 199]))
  with_link(link, seed, 5000, () => {
    // This keeps the link busy for longer than the other command would wait.
    blocks = (45.0 * F64(link.rate) * (1.0 - link.loss)).to_int_clamped(0, 1000)
    write_file("mine", file_of(blocks * fountain.block_size))
    write_file("files/s{name}", file_of(5000))
    first = start_on_link("put a{name} --from mine --rate {rate}")
    wait(head_start)
    expect start_on_link(other.replace("NAME", name)).wait_for_exit(200s) == 0
    expect first.wait_for_exit(200s) == 0
    expect read_file_bytes("files/a{name}") == read_file_bytes("mine")
  })
}

// ## Long names

fn longest_name() -> Text { "x".repeat(200) }

test "at 4 a second, a put of 200,000 bytes with the longest name takes about a minute" {
  set_time_limit(120s)
  (options, limit) = each(("--rate 4", 90s), ("", 90s), ("--rate 2", 150s))
  with_link(Narrow { rate: 4, room: each(:bytes(52_850), :datagrams(50)) }, 0, 200_000, () => {
    expect start_on_link("put {longest_name()} --from mine {options}").wait_for_exit(limit) == 0
    expect read_file_bytes("files/{longest_name()}") == file_of(200_000)
  })
}

test "a put with the longest name is still refused after 2 minutes if no packet gets through" {
  with_link(Narrow { rate: 4, room: :bytes(52_850), max_size: 599 }, 0, () => {
    process = start_on_link("put {longest_name()} --from mine --rate 4")
    expect process.wait_for_exit(120s) is none and process.wait_for_exit(15s) == 1
    expect process.stderr().contains("no packet has reached the server for 2 minutes")
  })
}

test "whatever its name, a transfer's requests leave most of a narrow link for packets" {
  set_time_limit(120s)
  seed = each(0..20)
  var rng = random.new(seed)
  name = "x".repeat(pick(edit rng, [200, 1 + rng.below(200)]))
  link = Narrow { rate: 4, room: pick(edit rng, [Room.datagrams(50), :bytes(52_850)]) }
  rate = pick(edit rng, [1, 2, 3, 4, 8, 30])
  is_beside_get = rng.chance(0.5)
  with_link(link, seed, 100_000, () => {
    // The name is the put's own, or that of a get which outlasts it.
    if is_beside_get {
      write_file("files/{name}", file_of(200_000))
      _ = start_on_link("get {name} --to copy --rate 1")
    }

    process =
      start_on_link("put {if is_beside_get { "a" } else { name }} --from mine --rate {rate}")
    left = if is_beside_get { 2 } else { 3 }
    expect process.wait_for_exit(time_to_send(100_000, min(rate, left)) * 5 / 4 + 5s) == 0
  })
}

// ## Asking about a file

fn expect_info_within(limit: Duration, name: Str = survey) {
  write_file("files/{name}", "hello")
  process = start_command("info {name} --server 127.0.0.1:9000")
  expect process.wait_for_exit(limit) == 0
  expect process.stdout() == hello_line
}

test "info takes one round trip, even on a narrow link" {
  with_link(Narrow { rate: each(4, 5000), delay: 1s }, 0, () => expect_info_within(2100ms))
}

test "each of 20 runs of info in a row takes one round trip, on a link of 4 a second" {
  name = each(Text(survey), longest_name())
  with_link(Narrow { rate: 4, room: :bytes(135_296), delay: 1s }, 0, () => {
    for _ in 0..20 { expect_info_within(2600ms, name) }
  })
}

test "whatever the name and the delay, two scripts of info leave nothing in a link's queue" {
  seed = each(0..20)
  var rng = random.new(seed)
  name = "x".repeat(1 + rng.below(200))
  link = Narrow { rate: 4, room: :bytes(135_296), delay: rng.below(2300) * 1ms }
  with_link(link, seed, () => {
    write_file("files/{name}", "hello")
    for _ in 0..10 {
      // Each may also wait for a few of the other's questions.
      runs = List.filled_by(2, _ => start_on_link("info {name}"))
      expect becomes_true(link.delay * 2 + 400ms, () => runs.all(run => run.exit_code() == 0))
    }
  })
}

test "with 90% lost each way, info is answered in each of 20 runs" {
  name = each(Text(survey), longest_name())
  with_link(Narrow { rate: 5000, loss: 0.9 }, each(0..20), () => expect_info_within(30s, name))
}
