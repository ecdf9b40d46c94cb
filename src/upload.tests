// These tests upload to the real server, one datagram at a time. Resuming is in resume.tests.
import tasks
import server/scenarios {
  checkpoint, main_host, power_loss, read_file, read_file_bytes, set_disk_fault, wait,
}
import /test/samples { file_of, get_request, packet_of, put_request, song, text_source }
import ./decoder { Report }
import ./fountain { Manifest, Source }
import ./scenes { Caller, with_server }
import ./wire { Reply, Request, Upload }

with scenarios

// Sends the packets with seeds from 0 up, and returns the first reply that isn't about progress.
// Returns none if the server stops answering.
fn upload(caller: Caller, name: Str, source: Source, declared: Manifest? = none) -> Reply? {
  manifest = declared else source.manifest
  var reply = try caller.ask(put_request(name, manifest)), seed: u64 = 0
  while reply is :progress(missing) {
    if missing == 0 {
      reply = try caller.listen()
    } else {
      pushed = caller.ask(:packet(source.packet(seed)), 1ms)
      reply = try (pushed else caller.ask(put_request(name, manifest)))
      seed += 1
    }
  }

  reply
}

test "repeats aren't progress, and the packet that determines the file finishes it" {
  with_server(() => {
    source = Source.new(file_of(3000))
    put = put_request("poem", source.manifest)
    ann = Caller.new("ann")
    since = checkpoint()
    expect ann.ask(put) == :progress(3)

    // No packet has a single block, so peeling can't start.
    steps: List<(List<Size>, Int)> = [([0, 1], 2), ([0, 1], 2), ([1, 2], 1), ([0, 2], 1)]
    for (blocks, missing) in steps {
      wait(50ms)
      expect ann.ask(:packet(packet_of(source, blocks))) == :progress(missing)
      expect ann.ask(put) == :progress(missing)
      expect read_file("files/poem") is none
    }

    stored = Reply.stored(Report { blocks: 3, extra: 2, eliminated: 1 })
    expect ann.ask(:packet(packet_of(source, [0, 1, 2]))) == :progress(0) and ann.listen() == stored
    expect read_file_bytes("files/poem") == file_of(3000)
    expect since.was_logged("extra packets: 2")

    // That reply may have been lost.
    expect ann.ask(:packet(packet_of(source, [0]))) == stored and ann.ask(put) == stored
  })
}

test "every 16th packet of a burst is answered, and a flood of duplicates is no progress" {
  with_server(() => {
    source = Source.new(file_of(3000))
    ann = Caller.new("ann")
    expect ann.ask(put_request("poem", source.manifest)) == :progress(3)
    packets = each(1, 15, 16, 31, 32)
    main_host().pause(1s)  // So the server gets them all at once.
    for _ in 0..packets { expect ann.ask(:packet(packet_of(source, [1])), 1ms) is none }

    // The first is answered for coming after a gap.
    for _ in 0..1 + packets / 16 { expect ann.listen() == :progress(2) }

    expect ann.listen() is none
  })
}

test "a packet is answered if it comes 50 ms after the upload began, or the last that was" {
  with_server(() => {
    source = Source.new(file_of(3000))
    ann = Caller.new("ann")
    expect ann.ask(put_request("poem", source.manifest)) == :progress(3)
    for _ in 0..5 {
      expect ann.ask(:packet(packet_of(source, [1])), 30ms) is none
      expect ann.ask(:packet(packet_of(source, [1])), 30ms) is none
      expect ann.ask(:packet(packet_of(source, [1])), 30ms) == :progress(2)
    }
  })
}

test "an upload with enough packets can't be stopped, and reports progress during a slow save" {
  with_server(() => {
    source = text_source("roses")
    ann = Caller.new("ann")
    expect ann.ask(put_request("poem", source.manifest)) == :progress(1)

    set_disk_fault(:slow(2s))
    since = checkpoint()
    var reply = ann.ask(:packet(source.packet(0)))
    while reply == :progress(0) { reply = ann.ask(:stop, 500ms) }

    expect reply is some(:stored(_)) and checkpoint().at - since.at >= 2000
    expect read_file("files/poem") == "roses"
  })
}

test "a running upload can't be turned into another transfer" {
  with_server(() => {
    source = text_source("roses")
    ann = Caller.new("ann")
    expect ann.ask(put_request("poem", source.manifest)) == :progress(1)
    expect ann.ask(put_request("other", text_source("tulips").manifest)) == :progress(1)
    expect ann.ask(get_request("song")) is none

    expect upload(ann, "poem", source) is some(:stored(_))
    expect read_file("files/poem") == "roses" and read_file("files/other") is none
  })
}

test "an empty file needs no packets" {
  with_server(() => {
    reply = upload(Caller.new("ann"), "empty", text_source(""))
    expect reply == :stored(Report { blocks: 0, extra: 0, eliminated: 0 })
    expect read_file("files/empty") == ""
  })
}

test "a file that doesn't match its length or checksum isn't released" {
  with_server(() => {
    source = text_source("roses")
    for manifest in [text_source("tulip").manifest, Manifest { ..source.manifest, length: 6 }] {
      expect upload(Caller.new("ann"), "poem", source, manifest) == :refused(:mismatch)
      expect read_file("files/poem") is none
    }

    expect upload(Caller.new("ann"), "poem", source) is some(:stored(_))
  })
}

test "an upload never replaces a file, or leaves the folder" {
  with_server(() => {
    expect upload(Caller.new("ann"), "song", Source.new(song())) == :already_stored
    for other in [file_of(song().size - 1), file_of(song().size + 1), song().reversed()] {
      expect upload(Caller.new("ann"), "song", Source.new(other)) == :refused(:name_taken)
    }

    expect upload(Caller.new("ann"), "album", text_source("x")) == :refused(:name_taken)
    expect upload(Caller.new("ann"), "../poem", text_source("x")) == :refused(:bad_name)
    expect read_file_bytes("files/song") == song()
  })
}

test "each name is saved and served exactly as it was given, whatever other names hold" {
  with_server(() => {
    names: List<Text> = [
      "poem",
      "Poem",
      " poem",
      "poem ",
      "poem.",
      "po%65m",
      "poëm",
      "p".repeat(200),
    ]
    for name in names {
      expect upload(Caller.new("ann"), name, text_source(name)) is some(:stored(_))
    }

    for name in names {
      source = text_source(name)
      expect read_file("files/{name}") == name
      expect upload(Caller.new("ann"), name, source) == :already_stored
      expect Caller.new(name).ask(get_request(name)) is some(:packet(manifest, _))
        and manifest == source.manifest
    }

    expect upload(Caller.new("ann"), "Song", Source.new(song())) is some(:stored(_))
  })
}

test "a file isn't already stored under another length, or if it can't be made durable" {
  with_server(() => {
    source = Source.new(song())
    longer = Manifest { ..source.manifest, length: song().size + 1 }
    expect upload(Caller.new("ann"), "song", source, longer) == :refused(:name_taken)

    set_disk_fault(:error)
    expect upload(Caller.new("ann"), "song", source) == :refused(:failed)
  })
}

test "an upload that's too large is refused before any packet is sent" {
  with_server(() => {
    put = Request.put(Upload { name: "film", length: (16 << 20) + 1, checksum: [0; 32] })
    expect Caller.new("ann").ask(put) == :refused(:too_large)
  })
}

test "an upload that's stopped or abandoned stores nothing" {
  with_server(() => {
    source = text_source("roses")
    for (name, ending) in [("ann", Reply.stopped), ("bob", Reply.expired)] {
      caller = Caller.new(name)
      expect caller.ask(put_request("poem", source.manifest)) == :progress(1)
      expect (if ending is :stopped { caller.ask(:stop) } else { caller.listen(31s) }) == ending
      expect caller.ask(:packet(source.packet(0))) == ending
    }

    expect read_file("files/poem") is none
  })
}

// Repeats the put every second for that long, and expects the same count each time.
fn keep_asking(caller: Caller, put: Request, seconds: Int, missing: Int) {
  since = checkpoint()
  for second in 1..=seconds {
    expect caller.ask(put) is some(:progress(count)) and count == missing
    expect caller.listen(Duration.from_ms(since.at + second * 1000 - checkpoint().at)) is none
  }
}

test "any packet gives an upload 2 more minutes, even a duplicate" {
  with_server(() => {
    source = Source.new(file_of(2000))
    put = put_request("poem", source.manifest)
    ann = Caller.new("ann")
    keep_asking(ann, put, 100, missing: 2)
    for _ in 0..2 {
      expect ann.ask(:packet(packet_of(source, [0]))) == :progress(1)
      keep_asking(ann, put, 100, missing: 1)
    }

    if each(true, false) {
      expect ann.ask(:packet(packet_of(source, [1]))) == :progress(0)
      expect ann.listen() == :stored(Report { blocks: 2, extra: 1, eliminated: 0 })
    } else {
      keep_asking(ann, put, 19, missing: 1)
      expect ann.ask(put) == :progress(1) and ann.listen(1800ms) == :refused(:no_packets)
    }
  })
}

test "uploads that get no packets free their places, and their tickets stay refused" {
  with_server(() => {
    put = put_request("poem", text_source("roses").manifest)
    callers = List.filled_by(16, i => Caller.new("client-{i}"))
    _ = tasks.map(callers, caller => keep_asking(caller, put, 119, missing: 1))
    expect Caller.new("ann").ask(put) == :refused(:busy)

    for caller in callers {
      expect caller.listen() == :refused(:no_packets) and caller.ask(put) == :refused(:no_packets)
    }

    expect read_file("files/poem") is none
    expect tasks
      .map_index(16, i => Caller.new("next-{i}").ask(put))
      .all(reply => reply == :progress(1))
  })
}

test "a packet that arrived in time counts, even if the server is late to read it" {
  with_server(() => {
    source = Source.new(file_of(2000))
    put = put_request("poem", source.manifest)
    ann = Caller.new("ann")
    keep_asking(ann, put, 118, missing: 2)

    // These all pile up while the server is too busy to run, and the 2 minutes pass.
    main_host().pause(5s)
    puts = each(0, 1, 20)
    for _ in 0..puts { expect ann.ask(put, 1ms) is none }

    expect ann.ask(:packet(packet_of(source, [0])), 1ms) is none
    simulate(only: [], () => wait(6s))  // The upload may wake before or after the socket is read.
    for _ in 0..puts { expect ann.listen(6s) == :progress(2) }

    expect ann.listen(6s) == :progress(1) and ann.listen(6s) is none
    expect ann.ask(put) == :progress(1)
  })
}

test "the 2 minutes don't apply to a slow save" {
  with_server(() => {
    source = text_source("roses")
    ann = Caller.new("ann")
    expect ann.ask(put_request("poem", source.manifest)) == :progress(1)

    set_disk_fault(:slow(70s))
    since = checkpoint()
    expect upload(ann, "poem", source) is some(:stored(_)) and checkpoint().at - since.at > 120_000
  })
}

// A client does one thing at each of several ticks. No number of ticks is 30, 90 or 120 seconds, so
// nothing in the next test is a tie.
const tick_ms = 7000

type Activity = put | get | silence | packet
type Ticks = Int where 1 <= it <= 20

test "an unfinished upload ends 2 minutes after a packet, or 30 seconds after any word" (
  stretches: List<(Activity, Ticks)>,
) {
  with_server(() => {
    source = Source.new(file_of(2000))
    put = put_request("poem", source.manifest)
    ann = Caller.new("ann")
    var last_packet = checkpoint().at, last_word = last_packet, next_tick = last_packet
    for (activity, ticks) in [(Activity.put, Ticks(1))] + stretches + [(:put, 20)] {
      for _ in 0..ticks {
        var reply = match activity {
          :put => ann.ask(put)
          :get => ann.ask(get_request("song"))
          :packet => ann.ask(:packet(packet_of(source, [0])))
          :silence => none
        }

        if activity is :packet { last_packet = next_tick }
        if activity is not :silence { last_word = next_tick }
        next_tick += tick_ms
        if reply is none | some(:progress(_)) {
          reply = ann.listen(Duration.from_ms(next_tick - checkpoint().at))
        }

        due = min(last_packet + 120_000, last_word + 30_000)
        if due < next_tick {
          expect reply == if due == last_word + 30_000 { :expired } else { :refused(:no_packets) }
          expect due <= checkpoint().at < due + 1000
          return
        }

        expect reply is none
      }
    }

    panic("the last stretch is over 2 minutes")
  })
}

test "of uploads that race for a name, only those with the winner's contents are confirmed" {
  with_server(() => {
    texts = ["roses", "tulips", "roses"]
    callers = List.filled_by(3, i => Caller.new("client-{i}"))
    set_disk_fault(:slow(300ms))
    replies = simulate(only: [], () => {
      tasks.map_index(3, i => upload(callers[i], "poem", text_source(texts[i])))
    })

    winner = read_file("files/poem") else panic("nothing was stored")
    for i, reply in replies {
      if texts[i] == winner {
        expect reply is some(:stored(_))
      } else {
        expect reply == :refused(:name_taken)
      }
    }
  })
}

test "a full disk is reported, and uploads work again once there's room" {
  with_server(() => {
    set_disk_fault(:full)
    expect upload(Caller.new("ann"), "poem", text_source("roses")) == :refused(:disk_full)
    set_disk_fault(:ok)
    expect upload(Caller.new("ann"), "poem", text_source("roses")) is some(:stored(_))
  })
}

test "uploads leave the last 64 MiB of the disk alone" {
  with_server(() => {
    main_host().edit_disk(disk => { disk.free_bytes = (64 << 20) + 4 })
    expect upload(Caller.new("ann"), "poem", text_source("roses")) == :refused(:disk_full)
    expect upload(Caller.new("ann"), "poem", text_source("rose")) is some(:stored(_))
  })
}

test "uploads that began while there was room leave the last 64 MiB alone too" {
  with_server(() => {
    main_host().edit_disk(disk => { disk.free_bytes = (64 << 20) + 7 })
    source = text_source("roses")
    callers = List.filled_by(3, i => Caller.new("client-{i}"))
    for i, caller in callers {
      expect caller.ask(put_request("poem-{i}", source.manifest)) == :progress(1)
    }

    set_disk_fault(each(:ok, :slow(300ms)))
    replies = tasks.map_index(3, i => upload(callers[i], "poem-{i}", source))
    expect main_host().edit_disk(disk => disk.free_bytes) >= 64 << 20
    expect replies.count(reply => reply is some(:stored(_))) == 1
    expect replies.count(reply => reply == :refused(:disk_full)) == 2
  })
}

test "whatever fails, a file is whole or absent, and a confirmed one outlasts a power loss" {
  with_server(() => {
    source = text_source("roses")
    ann = Caller.new("ann")
    reply = simulate(() => upload(ann, "poem", source))
    if reply is not some(:stored(_)) {
      expect read_file("files/poem") is none | some("roses")
      expect upload(Caller.new("bob"), "poem", source) is some(:stored(_) | :already_stored)
    }

    power_loss()
    expect read_file("files/poem") == "roses"
  })
}
