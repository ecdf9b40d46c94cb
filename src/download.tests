// These tests download from the real server, one datagram at a time.
import server/scenarios { checkpoint, kill, main_host, start, write_file }
import /test/samples { file_of, get_request }
import ./decoder { Decoder }
import ./fountain
import ./scenes { Caller, server_arguments, with_server }

with scenarios

test "a download's packets are all fresh, and every third is enough to rebuild the file" {
  with_server(() => {
    write_file("files/song", file_of(5000))
    ann = Caller.new("ann")
    :packet(manifest, first) = ann.ask(get_request("song", rate: 5)) else panic("no packet")
    write_file("files/song", "The operator replaces the file meanwhile.")

    var decoder = Decoder.new(manifest), seeds = Set.of([first.seed])
    while decoder.missing() > 0 {
      :packet(_, packet) = ann.listen() else panic("no packet")
      expect seeds.add(packet.seed)
      if seeds.size % 3 == 0 { _ = decoder.add(packet) }
    }

    expect decoder.rebuild() is some((file, _)) and file.contents == file_of(5000)
  })
}

test "a download that begins again after a restart gets other packets" {
  with_server(() => {
    :packet(_, first) = Caller.new("ann").ask(get_request("song")) else panic("no packet")
    kill()
    start(server_arguments)
    :packet(_, second) = Caller.new("bob").ask(get_request("song")) else panic("no packet")
    expect (i128(first.seed) - second.seed).abs() > fountain.max_blocks
  })
}

test "a download ends at a stop, and a late copy of its request doesn't start it again" {
  with_server(() => {
    ann = Caller.new("ann")
    expect ann.ask(get_request("song")) is some(:packet(_, _))
    expect ann.ask(:stop) == :stopped and ann.listen() is none
    expect ann.ask(get_request("song")) == :stopped and ann.listen() is none
    expect ann.ask(:stop) == :stopped
  })
}

test "a download that has fallen behind sends nothing once a stop has arrived" {
  with_server(() => {
    ann = Caller.new("ann")
    expect ann.ask(get_request("song")) is some(:packet(_, _))

    // These all pile up while the server is too busy to run, and more packets fall due.
    main_host().pause(3s)
    for _ in 0..each(1, 20) { expect ann.ask(get_request("song"), 1ms) is none }

    expect ann.ask(:stop, 5s) == :stopped and ann.listen() is none
  })
}

test "a download goes on at its rate while it's wanted, and ends after 30 silent seconds" {
  with_server(() => {
    ann = Caller.new("ann")
    since = checkpoint()
    for _ in 0..100 {
      expect ann.ask(get_request("song"), 2s) is some(:packet(_, _))
    }

    expect 99_000 <= checkpoint().at - since.at <= 99_500

    var unasked = 0
    while ann.listen() is some(:packet(_, _)) { unasked += 1 }

    expect unasked == 29
    expect ann.ask(get_request("song")) == :expired and ann.listen() is none
  })
}

test "a download is no faster than the server's own limit" {
  with_server(() => {
    kill()
    start(server_arguments + ["--max-rate", "2"])
    ann = Caller.new("ann")
    since = checkpoint()
    expect ann.ask(get_request("song", rate: 1000)) is some(:packet(_, _))
    for _ in 0..10 { expect ann.listen() is some(:packet(_, _)) }

    expect 5000 <= checkpoint().at - since.at <= 5200
  })
}

test "only the plain files of the folder itself can be downloaded" {
  with_server(() => {
    for name in [
      "../secret", "/secret", "album/a", "album\\a", ".hidden", "..", "", "a\nb", "a\x7f", "a\0",
    ] {
      expect Caller.new("ann").ask(get_request(name)) == :refused(:bad_name)
    }

    expect Caller.new("ann").ask(get_request("a".repeat(201))) == :refused(:bad_name)
    expect Caller.new("ann").ask(get_request("album")) == :refused(:not_found)
    expect Caller.new("ann").ask(get_request("poem")) == :refused(:not_found)
  })
}
