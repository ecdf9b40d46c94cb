// These tests cut off uploads to the real server, on a simulated network, disk and clock.
import random
import tasks
import server/scenarios {
  CommandResult, DiskFault, checkpoint, day, host, kill, main_host, power_loss, read_file,
  read_file_bytes, remove_file, run_command, send_sigterm, set_disk_fault, start, wait, write_file,
}
import /test/samples { file_of, film, get_request, spoiled }
import ./decoder { Report }
import ./fountain { Source }
import ./model { Model }
import ./scenes {
  Caller, Sender, direct, free_space, leave_partial, partials_on, reserved_space, server_arguments,
  with_server,
}

with scenarios

fn other_film() -> Source { Source.new(file_of(3000).reversed()) }

fn partials() -> List<Text> { partials_on(main_host()) }

// Begins an upload, sends these packets and stops. Returns the count that it began at.
fn send_some(name: Str, seeds: [u64], source: Source = film()) -> Int {
  sender = Sender.new(name, source, "passer-by")
  missing = sender.progress()
  sender.send(seeds)
  sender.stop()
  missing
}

fn begins_at(name: Str, source: Source = film()) -> Int { send_some(name, [], source) }

fn put_film() -> CommandResult {
  write_file("film", file_of(3000))
  run_command("put a --from film {direct}")
}

fn expect_one_put_stores() {
  expect put_film().exit_code == 0
  expect read_file_bytes("files/a") == file_of(3000) and partials().is_empty()
}

type Cut = stop | silence | no_packets | sigterm | crash | power_loss

test "an upload begins where the last one was cut off, even after a restart" {
  with_server(() => {
    first = Sender.new("a")
    expect first.progress() == 3 and partials().is_empty()
    first.send([2, 2, 5])
    expect first.progress() == 1
    expect Caller.new("eve").ask(get_request("a")) == :refused(:not_found)

    match each(Cut.all) {
      :stop => first.stop()
      :silence => expect first.caller.listen(31s) == :expired
      :no_packets => {
        while first.caller.listen(20s) != :refused(:no_packets) { expect first.progress() == 1 }
      }
      :sigterm => send_sigterm()
      :crash => kill()
      :power_loss => {
        wait(each(4s, 6s))
        power_loss()
      }
    }

    start(server_arguments)
    since = checkpoint()
    second = Sender.new("a", port_name: "bob")
    expect second.progress() == 1
    second.send([3])
    expect second.progress() == 1
    second.send([1])
    expect second.ending() is some(:stored(Report { blocks: 3, extra: 1, .. }))
    expect since.was_logged("extra packets: 1, kept packets: 2")
    expect read_file_bytes("files/a") == file_of(3000) and partials().is_empty()
  })
}

test "the real client resumes an upload from another machine" {
  with_server(() => {
    expect send_some("a", [2, 5]) == 3
    since = checkpoint()
    host("laptop").write_file("mine", file_of(3000))
    result = host("laptop").run_command("put a --from mine --server {main_host().address()}:8090")
    expect result.exit_code == 0 and since.was_logged("kept packets: 2")
  })
}

test "a partial is for one name and one file, and goes when any file of that name is stored" {
  with_server(() => {
    expect send_some("a", [2, 5]) == 3
    expect begins_at("b") == 3 and begins_at("a", other_film()) == 3 and begins_at("a") == 1

    loser = Sender.new("a", port_name: "bob")
    winner = Sender.new("a", other_film())
    expect loser.progress() == 1 and winner.progress() == 3
    winner.send([4, 0, 6])
    expect winner.ending() is some(:stored(_)) and partials().is_empty()

    loser.send([1])
    expect loser.ending() == :refused(:name_taken) and partials().is_empty()
    expect Caller.new("eve").ask(loser.put) == :refused(:name_taken)
  })
}

test "a partial whose name has a file goes when that's found to be stored, or at a restart" {
  with_server(() => {
    expect send_some("a", [2, 5]) == 3
    write_file("files/a", file_of(3000))
    if each(true, false) { start(server_arguments) } else { expect_one_put_stores() }
    wait(1s)
    expect partials().is_empty()
  })
}

test "uploads that run together count only their own new packets, and the partial has both's" {
  with_server(() => {
    (ann, bob) = (Sender.new("a"), Sender.new("a", port_name: "bob"))
    expect ann.progress() == 3
    ann.send([4])
    expect ann.progress() == 2 and bob.progress() == 2
    ann.send([0])
    bob.send([6])
    expect ann.progress() == 1 and bob.progress() == 1
    ann.stop()
    bob.stop()

    third = Sender.new("a")
    expect third.progress() == 0 and third.ending() is some(:stored(Report { extra: 0, .. }))
    expect read_file_bytes("files/a") == file_of(3000)
  })
}

type Slot = Int where 0 <= it < 3
type Step = send(Slot, seed: u8) | stop(Slot) | restart | crash

// An upload, and a model of the packets that it should have counted.
type Modeled { sender: Sender, counted: Model }

test "however uploads overlap and are cut off, each counts the kept packets and its own" (
  steps: List<Step>,
) {
  with_server(() => {
    source = Source.new(file_of(8 * 1024))
    var on_disk = Model.new(), running = Map<Int, Modeled>()
    for step in steps {
      match step {
        :send(slot, seed) => {
          edit upload = running.get_or_insert_by(slot, () => {
            Modeled { sender: Sender.new("a", source, "port-{checkpoint().at}"), counted: on_disk }
          })

          expect upload.sender.progress() == 8 - upload.counted.rank()
          if upload.counted.rank() < 8 {
            upload.sender.send([u64(seed)])
            _ = upload.counted.add(fountain.blocks_of(seed, 8))
            _ = on_disk.add(fountain.blocks_of(seed, 8))
          }

          if upload.counted.rank() == 8 {
            expect upload.sender.ending() is some(:stored(_))
            expect read_file_bytes("files/a") == file_of(8 * 1024) and partials().is_empty()
            return
          }
        }
        :stop(slot) => if running.swap_remove(slot) is some(upload) { upload.sender.stop() }
        :restart | :crash => {
          if step is :crash { kill() }
          start(server_arguments)
          running.clear()
        }
      }

      // The partial has no redundant packet, whoever it was useful to.
      bytes = partials().sum(path => read_file_bytes(path)?.size else panic("it was listed"))
      expect bytes == on_disk.rank() * partial.record_size
    }
  })
}

test "uploads that send at the same time leave each useful packet in the partial once" {
  with_server(() => {
    senders = List.filled_by(3, i => Sender.new("a", port_name: "port-{i}"))
    for sender in senders { expect sender.progress() == 3 }

    seeds: List<List<u64>> = [[4, 0], [4, 2], [0, 6]]
    simulate(only: [], () => tasks.each_index(3, i => senders[i].send(seeds[i])))
    expect read_file_bytes(partials()[0])?.size == 3 * partial.record_size
    expect Sender.new("a").progress() == 0
  })
}

test "whatever fails while an upload resumes, the file is whole or absent, and one put stores it" {
  with_server(() => {
    expect send_some("a", [2]) == 3
    ann = Sender.new("a")
    simulate(() => {
      _ = ann.caller.ask(ann.put)
      ann.send([5])
      wait(1s)
      ann.send([1])
    })

    expect read_file_bytes("files/a") is none or read_file_bytes("files/a") == file_of(3000)
    power_loss()
    start(server_arguments)
    expect_one_put_stores()
  })
}

test "a mismatch drops the partial for good, and one put gets past it" {
  with_server(() => {
    eve = Sender.new("a", port_name: "eve")
    expect eve.progress() == 3 and eve.caller.ask(:packet(spoiled(film().packet(4)))) is none
    eve.stop()
    wait(5s)
    if each(true, false) {
      ann = Sender.new("a")
      expect ann.progress() == 2
      ann.send([0, 6])
      expect ann.ending() == :refused(:mismatch) and read_file_bytes("files/a") is none
      power_loss()
      start(server_arguments)
      expect begins_at("a") == 3
    }

    expect_one_put_stores()
  })
}

test "one put stores the file after its partial is cut short or changed" {
  with_server(() => {
    expect send_some("a", [2, 5]) == 3
    [path] = partials() else panic("no partial")
    var bytes = read_file_bytes(path) else panic("no partial")
    at = each(0, 8, partial.record_size, bytes.size - 1)
    if each(true, false) { bytes[at] ^= 1 } else { bytes.truncate(at) }
    write_file(path, bytes)
    if each(true, false) { start(server_arguments) }
    expect_one_put_stores()
  })
}

test "an upload goes on if its partial can't be written" {
  with_server(() => {
    ann = Sender.new("a")
    expect ann.progress() == 3
    set_disk_fault(each(:full, :error))
    ann.send([4, 0])
    wait(2s)
    set_disk_fault(:ok)
    ann.send([6])
    expect ann.ending() is some(:stored(_)) and partials().is_empty()
  })
}

test "a slow disk doesn't hold up an upload's packets" {
  with_server(() => {
    ann = Sender.new("a")
    expect ann.progress() == 3
    set_disk_fault(:slow(2s))
    ann.send([4])
    for _ in 0..49 {
      expect ann.progress() == 2
      wait(100ms)
    }

    power_loss()
    set_disk_fault(:ok)
    start(server_arguments)
    expect begins_at("a") == 2
  })
}

test "an upload whose partial is slow to load reports its count meanwhile" {
  with_server(() => {
    expect send_some("a", [2, 5]) == 3
    [path] = partials() else panic("no partial")
    bytes = read_file_bytes(path) else panic("no partial")
    write_file(path, bytes + bytes + bytes.reversed())  // Neither repeats nor damage may count.

    expect Sender.new("a").counts_after_stall(2s) == [3, 1]
  })
}

test "if a partial loads within a second, the first count shows all of it" {
  with_server(() => {
    expect send_some("a", [2, 5]) == 3
    (path, time) = each((partials()[0], 500ms), ("files", 2s))
    expect Sender.new("a").counts_after_stall(time, path) == [1]
  })
}

// Restarts the server with a partial of `a` that has just these packets, useful or not.
fn plant_partial(source: Source, seeds: [u64]) {
  main_host().run_function(() => {
    folder = io.Folder.open_or_create("files") catch e { panic("no folder: {e}") }
    var planted = Partial.new(Key.new(:put, "a", source.manifest))
    for seed in seeds { _ = planted.add(folder, source.packet(seed)) }
  })

  start(server_arguments)
}

// Sends one put, stalls a file or else the partial for that long, and returns the counts it hears.
fn Sender.counts_after_stall(self, time: Duration, path: Text? = none) -> List<Int> {
  set_disk_fault(:stalled(path else partials()[0]))
  expect @caller.ask(@put, time) is none
  set_disk_fault(:ok)

  var counts = List<Int>()
  while @caller.listen() is some(:progress(missing)) { counts.push(missing) }

  counts
}

test "a redundant packet in a partial isn't progress while that's loading" {
  with_server(() => {
    plant_partial(film(), [2, 5, 3])
    counts = Sender.new("a").counts_after_stall(2s)
    expect counts.min() == 1 and counts.last() == 1
  })
}

test "whatever a partial holds, no count is too low or goes up, and the last is the true one" {
  with_server(() => {
    // The first 7 seeds make all the packets that this file has, and this tries each set of them.
    chosen = each(1..128)
    seeds = List.filled_by(7, seed => u64(seed)).filter(seed => ((chosen >> seed) & 1) == 1)
    plant_partial(film(), seeds)
    var on_disk = Model.new()
    for seed in seeds { _ = on_disk.add(fountain.blocks_of(seed, 3)) }

    counts = Sender.new("a").counts_after_stall(2s)
    expect counts.reversed().is_sorted() and counts.last() == 3 - on_disk.rank()
  })
}

test "at the limit, the idle partial with the fewest packets makes way, and each lasts 7 days" {
  options: List<Text> = ["--partials", "2"]
  with_server(options, () => {
    restarts = each(true, false)
    expect [send_some("a", [2, 5]), send_some("b", [4]), send_some("c", [4])] == [3, 3, 3]
    expect [begins_at("a"), begins_at("b"), begins_at("c")] == [1, 3, 2]

    wait(day * 6)
    if restarts { start(server_arguments + options) }
    expect send_some("a", [3]) == 1  // That packet isn't useful, so it doesn't renew the partial.
    wait(day * 2)
    expect partials().is_empty() and begins_at("a") == 3
  })
}

test "with --partials 0, nothing is written" {
  with_server(["--partials", "0"], () => {
    changes = main_host().edit_disk(disk => disk.changes_tried)
    for name in ["a", "b", "c", "a", "b", "c"] { expect send_some(name, [2, 5]) == 3 }

    expect main_host().edit_disk(disk => disk.changes_tried) == changes
  })
}

test "64 partials are kept by default, they hold no places, and a lower limit drops the rest" {
  with_server(() => {
    expect send_some("a", [2, 5]) == 3
    for i in 0..64 { expect send_some("b{i}", [4]) == 3 }

    expect partials().size == 64 and begins_at("b0") == 3 and begins_at("b1") == 2

    write_file("files/.partial-put-notes", "keep")
    start(server_arguments + ["--partials", "2"])
    expect begins_at("a") == 1 and begins_at("b63") == 2
    expect partials().size == 3 and read_file("files/.partial-put-notes") == "keep"
  })
}

test "if every partial is in use, a new upload runs without one" {
  with_server(["--partials", "1"], () => {
    ann = Sender.new("b")
    expect ann.progress() == 3
    ann.send([4])
    expect send_some("a", [2, 5]) == 3 and begins_at("a") == 3
    expect put_film().exit_code == 0
    expect begins_at("b") == 2
  })
}

test "a partial is never served, and can't be uploaded" {
  with_server(() => {
    expect send_some("a", [2, 5]) == 3
    name = partials()[0].trim_prefix("files/")
    for request in [get_request(name), Sender.new(name).put] {
      expect Caller.new("eve").ask(request) == :refused(:bad_name)
    }
  })
}

// ## Partials that are deleted by hand

fn hundred_blocks() -> Source { Source.new(file_of(100 * 1024)) }

fn path_of(name: Str, source: Source) -> Text {
  "files/{Key.new(:put, name, source.manifest).file_name()}"
}

test "partials that were deleted don't count toward the limit" {
  set_time_limit(120s)
  limit = each(2, 64)
  options: List<Text> = if limit == 64 { [] } else { ["--partials", "{limit}"] }
  with_server(options, () => {
    for i in 0..limit { leave_partial("x{i}", hundred_blocks(), 60) }
    for path in partials() { remove_file(path) }

    leave_partial("a", hundred_blocks(), 40)
    leave_partial("b", hundred_blocks(), 5)
    expect partials().size == 2 and begins_at("a", hundred_blocks()) == 60

    leave_partial("c", hundred_blocks(), 1)
    left = if limit == 2 { "a c" } else { "a b c" }
    expect Set.of(partials()) == Set.of(left.words().map(name => path_of(name, hundred_blocks())))
  })
}

type Move = send | stop | delete | restart

const moves: List<Move> = [:send, :send, :send, :send, :stop, :stop, :delete, :delete, :restart]

test "whatever is deleted, a partial is dropped or refused only if the folder is at its limit" {
  set_time_limit(120s)
  options: List<Text> = ["--partials", "2"]
  with_server(options, () => {
    var rng = random.new(each(0..20)), running = Map<Text, Sender>()
    source = hundred_blocks()
    for step in 0..40 {
      name = "file-{rng.below(4)}"
      path = path_of(name, source)
      before = Set.of(partials())
      match moves[rng.below(moves.size)] {
        :send => {
          edit sender =
            running.get_or_insert_by(name, () => Sender.new(name, source, "port-{step}"))
          sender.send_until(sender.progress() - 1)

          // An upload that's refused a partial runs without one to its end, so this ends it.
          after = Set.of(partials())
          if not after.has(path) {
            expect before.size == 2 and after == before
            sender.stop()
            _ = running.swap_remove(name)
          }

          expect after.size == min(before.size + Int(not before.has(path)), 2)
        }
        :stop => if running.swap_remove(name) is some(sender) { sender.stop() }
        :delete => remove_file(path)
        :restart => {
          start(server_arguments + options)
          running.clear()
          expect Set.of(partials()) == before
        }
      }
    }
  })
}

// ## Room

fn set_free(bytes: Int) {
  main_host().edit_disk(disk => { disk.free_bytes = bytes })
}

test "a file of 1 MiB is stored with 65.5 MiB free, even after another left 900 packets" {
  set_time_limit(120s)
  with_server(() => {
    set_free(reserved_space + (3 << 19))
    other = Sender.new("b", Source.new(file_of(1 << 20).reversed()), "bob")
    other.send_until(1024 - 900)
    if each(true, false) { other.stop() }

    ann = Sender.new("a", Source.new(file_of(1 << 20)))
    ann.send_until(0)
    wait(1s)
    expect read_file_bytes("files/a") == file_of(1 << 20) and free_space() >= reserved_space
  })
}

test "a partial stops short of the last 64 MiB" {
  with_server(() => {
    ann = Sender.new("a")
    expect ann.progress() == 3
    set_free(reserved_space + 2 * partial.record_size - 1)
    ann.send([4, 0])
    expect ann.progress() == 1 and free_space() == reserved_space + partial.record_size - 1
  })
}

test "only as many partials as a file needs make room for it, and idle ones first" {
  with_server(() => {
    expect [send_some("small", [4]), send_some("large", [4, 0])] == [3, 3]
    (ann, bob) = (Sender.new("a"), Sender.new("used", port_name: "bob"))
    expect ann.progress() == 3 and bob.progress() == 3
    bob.send([4])

    // There's no room for a partial of Ann's, and the file lacks that many packets' room.
    (lacking, left) = each((2, [3, 3, 2]), (3, [3, 3, 2]), (4, [3, 3, 3]), (20, [2, 1, 2]))
    set_free(reserved_space + 3000 - lacking * partial.record_size)
    ann.send([4, 0, 6])
    ending = ann.ending()
    expect if lacking > 4 { ending == :refused(:disk_full) } else { ending is some(:stored(_)) }

    set_free(2 * reserved_space)
    expect [begins_at("small"), begins_at("large"), begins_at("used")] == left
  })
}

test "an upload that begins makes room from idle partials in order, and keeps its own" {
  with_server(() => {
    expect [send_some("small", [4]), send_some("large", [4, 0]), send_some("a", [4])] == [3, 3, 3]
    (lacking, left) = each((0, [2, 1]), (1, [3, 1]), (2, [3, 3]), (4, [3, 3]))
    set_free(reserved_space + 3000 - lacking * partial.record_size)
    expect begins_at("a") == 2 and begins_at("a") == 2

    set_free(2 * reserved_space)
    expect [begins_at("small"), begins_at("large")] == left
  })
}

test "no partial is dropped for an upload that wouldn't fit anyway" {
  with_server(() => {
    expect send_some("b", [4, 0]) == 3
    set_free(reserved_space)
    ann = Sender.new("a", Source.new(file_of(10_000)))
    expect ann.caller.ask(ann.put) == :refused(:disk_full) and partials().size == 1
  })
}

test "a whole partial outlasts a save that fails" {
  with_server(() => {
    (ann, bob) = (Sender.new("a"), Sender.new("a", port_name: "bob"))
    expect ann.progress() == 3 and bob.progress() == 3
    ann.send([4, 0])
    bob.send([6])

    (fault, refusal) = each((DiskFault.full, Refusal.disk_full), (DiskFault.error, Refusal.failed))
    set_disk_fault(fault)
    ann.send([6])
    expect ann.ending() == :refused(refusal)

    set_disk_fault(:ok)
    again = Sender.new("a")
    expect again.progress() == 0 and again.ending() is some(:stored(_))
  })
}
