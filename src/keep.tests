// These tests run `get --keep` on a laptop. The test plays the server, unless it says otherwise.
import file_details
import server/scenarios { CommandResult, HostProcess, TestHost, host, main_host, wait, write_file }
import /test/samples { file_of, film, spoiled }
import ./fountain { Source }
import ./pretend
import ./scenes { partials_on, with_server }

with scenarios

fn laptop() -> TestHost { host("laptop") }

// The real server has the film as `a`.
fn with_both_servers(scene: fn()) {
  with_server(files: [("files/a", file_of(3000))], () => {
    pretend.listen()
    scene()
  })
}

fn get_command(port: Int, options: Str) -> Text {
  "get a {options} --server {main_host().address()}:{port}"
}

const usual = "--to o --keep k"

fn get_from_real_server(options: Str = usual) -> CommandResult {
  laptop().run_command(get_command(8090, options))
}

fn start_get(options: Str = usual) -> HostProcess {
  pretend.skip_waiting()
  process = laptop().start_command(get_command(9001, options))
  pretend.welcome_next_hello()
  process
}

fn send(seeds: [u64]) {
  for seed in seeds { pretend.say(:packet(film().manifest, film().packet(seed))) }

  wait(100ms)
}

// Leaves a partial with these packets.
fn interrupted_get(packets: [Packet], options: Str = usual) {
  process = start_get(options)
  for packet in packets { pretend.say(:packet(film().manifest, packet)) }

  wait(100ms)
  process.signal(:int)
  expect process.wait_for_exit(5s) == 130
}

fn expect_saved(result: CommandResult) {
  expect result.exit_code == 0 and laptop().read_file_bytes("o") == file_of(3000)
  expect partials_on(laptop()).is_empty()
}

// Sends packets until the client is missing only that many, and returns how many weren't useful.
fn send_until(missing: Int, large: Source, edit mirror: Decoder, edit seed: u64) -> Int {
  var extra = 0
  while mirror.missing() > missing {
    pretend.say(:packet(large.manifest, large.packet(seed)))
    if not mirror.add(large.packet(seed)) { extra += 1 }
    seed += 1
  }

  extra
}

test "a download that was cut off after 2,600 of 2,930 useful packets needs only 330 more" {
  set_time_limit(120s)
  with_both_servers(() => {
    large = Source.new(file_of(3_000_000))
    for path in ["o", "k/a"] { laptop().write_file(path, "keep") }

    var mirror = Decoder.new(large.manifest), seed: u64 = 0
    first = start_get()
    _ = send_until(330, large, edit mirror, edit seed)
    expect first.wait_for_exit(31s) == 1 and laptop().read_file("o") == "keep"

    second = start_get()
    extra = send_until(0, large, edit mirror, edit seed)
    expect second.wait_for_exit(5s) == 0 and laptop().read_file_bytes("o") == file_of(3_000_000)
    expect second.stdout().ends_with("extra packets: {extra}, kept packets: 2,600\n")
    expect partials_on(laptop()).is_empty() and laptop().read_file("k/a") == "keep"
  })
}

type Cut = ctrl_c | sigterm | crash | silence | refusal | power_loss

test "however a download is cut off, and however often, its packets add up" {
  with_both_servers(() => {
    cut = each(Cut.all)
    for seed in [4, 0] {
      process = start_get()
      send([4, u64(seed)])
      match cut {
        :ctrl_c => process.signal(:int)
        :sigterm => process.signal(:term)
        :crash => process.signal(:kill)
        :silence => {}
        :refusal => pretend.say(:refused(:failed))
        :power_loss => wait(4900ms)
      }

      if cut is not :power_loss { expect process.wait_for_exit(31s) is some(1..=255) }
      if cut is not :crash { laptop().power_loss() }
    }

    last = start_get()
    send([6])
    expect last.wait_for_exit(5s) == 0 and laptop().read_file_bytes("o") == file_of(3000)
    expect last.stdout().ends_with("extra packets: 0, kept packets: 2\n")
  })
}

test "a whole partial outlasts a failed save, and isn't saved until the server has answered" {
  with_both_servers(() => {
    first = start_get()
    laptop().edit_disk(disk => { disk.denied = ["o"] })
    send([4, 0, 6])
    expect first.wait_for_exit(5s) == 1

    laptop().edit_disk(disk => { disk.denied = [] })
    expect laptop().run_command(get_command(9002, usual)).exit_code == 1
    expect laptop().read_file_bytes("o") is none

    result = get_from_real_server()
    expect_saved(result)
    expect result.stdout.ends_with("extra packets: 1, kept packets: 3\n")
  })
}

test "the packets of a file that has changed are dropped, and those of other names stay" {
  with_both_servers(() => {
    interrupted_get([film().packet(4)])
    before = partials_on(laptop())
    changed = each(file_of(3001), file_of(3000).reversed())
    for path in ["files/a", "files/b"] { write_file(path, changed) }

    other = laptop().run_command("get b {usual} --server {main_host().address()}:8090")
    expect other.exit_code == 0 and before.size == 1 and partials_on(laptop()) == before

    result = get_from_real_server()
    expect result.exit_code == 0 and not result.stdout.contains("kept")
    expect laptop().read_file_bytes("o") == changed and partials_on(laptop()).is_empty()
  })
}

test "without --keep, nothing is kept" {
  with_both_servers(() => {
    changes = laptop().edit_disk(disk => disk.changes_tried)
    interrupted_get([film().packet(4)], "--to o")
    expect laptop().edit_disk(disk => disk.changes_tried) == changes
  })
}

test "a folder that can't be used is named before anything is sent" {
  with_both_servers(() => {
    laptop().write_file("f", "keep")
    laptop().run_function(() => file_details.make_folder("locked", 0o500) catch e { panic("{e}") })
    folder = each("f", "f/k", "locked", "o")
    process = laptop().start_command(get_command(9001, "--to o --keep {folder}"))
    problem = if folder == "o" { "can't save to o" } else { "can't keep packets in \"{folder}\"" }
    expect process.wait_for_exit(1s) == 1 and process.stderr().contains(problem)
    expect pretend.hears_nothing() and laptop().read_file("f") == "keep"
  })
}

test "one run saves the file after its partial is cut short or changed" {
  with_both_servers(() => {
    interrupted_get([film().packet(4), film().packet(0)])
    [path] = partials_on(laptop()) else panic("no partial")
    var bytes = laptop().read_file_bytes(path) else panic("no partial")
    at = each(0, 8, partial.record_size, bytes.size - 1)
    if each(true, false) { bytes[at] ^= 1 } else { bytes.truncate(at) }
    laptop().write_file(path, bytes)
    expect_saved(get_from_real_server())
  })
}

test "a download whose kept packets were wrong begins again by itself" {
  with_both_servers(() => {
    interrupted_get([spoiled(film().packet(4))])
    result = get_from_real_server()
    expect_saved(result)
    expect not result.stdout.contains("kept")
  })
}

test "a mismatch drops the partial, and is tried again only once, and only after kept packets" {
  with_both_servers(() => {
    has_kept = each(true, false)
    if has_kept { interrupted_get([film().packet(4)]) }
    process = start_get()
    for attempt in 0..=Int(has_kept) {
      if attempt > 0 { pretend.welcome_next_hello() }
      send([4, 0])
      pretend.say(:packet(film().manifest, spoiled(film().packet(6))))
    }

    expect process.wait_for_exit(5s) == 1 and process.stderr().contains("doesn't match")
    expect laptop().read_file_bytes("o") is none and partials_on(laptop()).is_empty()
  })
}

test "a download goes on if its partial can't be written" {
  with_both_servers(() => {
    process = start_get()
    laptop().set_disk_fault(each(:full, :error))
    send([4, 0])
    wait(2s)
    laptop().set_disk_fault(:ok)
    send([6])
    expect process.wait_for_exit(5s) == 0 and laptop().read_file_bytes("o") == file_of(3000)
  })
}

test "a download whose partial takes 45 seconds to load is saved" {
  with_both_servers(() => {
    interrupted_get([film().packet(4)])
    laptop().set_disk_fault(:stalled(partials_on(laptop())[0]))
    process = laptop().start_command(get_command(8090, "{usual} --rate 10"))
    expect process.wait_for_exit(45s) is none
    laptop().set_disk_fault(:ok)
    expect process.wait_for_exit(10s) == 0 and laptop().read_file_bytes("o") == file_of(3000)
    expect process.stdout().ends_with("kept packets: 1\n")
  })
}

test "a file that's saved over its own partial isn't dropped with it" {
  with_both_servers(() => {
    path = "k/{Key.new(:get, "a", film().manifest).file_name()}"
    laptop().write_file("k/a", "keep")
    expect get_from_real_server("--to {path} --keep k").exit_code == 0
    expect laptop().read_file_bytes(path) == file_of(3000)
  })
}
