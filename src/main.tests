// These tests run the real main on a simulated network, disk and clock.
import tasks
import server/scenarios { checkpoint, kill, send_sigterm, start, wait, write_file }
import ./decoder { Decoder }
import ./scenes { Caller, exchange, file_of, server_arguments }
import ./wire { Download, Reply, Request, Ticket }

with scenarios

fn song() -> List<u8> { file_of(5000) }

fn with_server(scene: fn()) {
  scenarios.run(
    main,
    settings: server_arguments.map(word => word[..]),
    files: [
      ("files/song", song()),
      ("files/.hidden", "x"),
      ("files/album/a", "x"),
      ("secret", "x"),
    ],
    scene,
  )
}

fn get_request(name: Str, rate: Rate = 1) -> Request { :get(Download { name, rate }) }

// ## Tickets

test "clients that say hello at once each get their own ticket" {
  with_server(() => {
    numbers = tasks.map_index(3, i => Caller.new("client-{i}").ticket.number)
    expect Set.of(numbers).size == 3
  })
}

test "a datagram that isn't a request gets no reply" {
  with_server(() => {
    ann = Caller.new("ann")
    expect exchange("ann", "GET / HTTP/1.1\r\n\r\n").is_empty()
    expect exchange("ann", [0]).is_empty()
    expect exchange("ann", Reply.welcome.encode(ann.ticket)).is_empty()
  })
}

test "a forged or borrowed ticket gets one reply, which is no longer than the request" {
  with_server(() => {
    ann = Caller.new("ann")
    own = Caller.new("eve").ticket
    for ticket in [ann.ticket, wire.no_ticket, Ticket { ..own, number: ann.ticket.number }] {
      eve = Caller { name: "eve", ticket }
      expect eve.ask(get_request("song")) == :expired and eve.listen() is none
      expect eve.ask(:stop) == :expired
    }

    shortest = Request.stop.encode(own).size
    expect Reply.expired.encode(own).size <= shortest and Reply.welcome.encode(own).size <= shortest
    expect ann.ask(get_request("song")) is some(:packet(_, _))
  })
}

test "a ticket is void after a minute, or after a restart" {
  with_server(() => {
    ann = Caller.new("ann")
    wait(61s)
    expect ann.ask(get_request("song")) == :expired

    bob = Caller.new("bob")
    kill()
    start(server_arguments)
    expect bob.ask(get_request("song")) == :expired
  })
}

// ## Downloads

test "a download's packets are all fresh, and every third is enough to rebuild the file" {
  with_server(() => {
    ann = Caller.new("ann")
    :packet(manifest, first) = ann.ask(get_request("song", rate: 5)) else panic("no packet")
    write_file("files/song", "The operator replaces the file meanwhile.")

    var decoder = Decoder.new(manifest), seeds = Set.of([first.seed])
    while decoder.missing() > 0 {
      :packet(_, packet) = ann.listen() else panic("no packet")
      expect seeds.add(packet.seed)
      if seeds.size % 3 == 0 { decoder.add(packet) }
    }

    expect decoder.rebuild() is some((file, _)) and file.contents == song()
  })
}

test "a download ends at a stop, and a late copy of its request doesn't start it again" {
  with_server(() => {
    ann = Caller.new("ann")
    expect ann.ask(get_request("song")) is some(:packet(_, _))
    expect ann.ask(:stop) == :stopped and ann.listen() is none
    expect ann.ask(get_request("song")) == :stopped and ann.listen() is none
    expect ann.ask(:stop) == :stopped
  })
}

test "a download goes on at its rate while it's wanted, and ends after 30 silent seconds" {
  with_server(() => {
    ann = Caller.new("ann")
    since = checkpoint()
    for _ in 0..100 {
      expect ann.ask(get_request("song"), 2s) is some(:packet(_, _))
    }

    expect 99_000 <= checkpoint().at - since.at <= 99_500

    var unasked = 0
    while ann.listen() is some(:packet(_, _)) { unasked += 1 }

    expect unasked == 29
    expect ann.ask(get_request("song")) == :expired and ann.listen() is none
  })
}

test "only the plain files of the folder itself can be downloaded" {
  with_server(() => {
    for name in ["../secret", "/secret", "album/a", "album\\a", ".hidden", "..", "", "a\nb"] {
      expect Caller.new("ann").ask(get_request(name)) == :refused(:bad_name)
    }

    expect Caller.new("ann").ask(get_request("a".repeat(201))) == :refused(:bad_name)
    expect Caller.new("ann").ask(get_request("album")) == :refused(:not_found)
    expect Caller.new("ann").ask(get_request("poem")) == :refused(:not_found)
  })
}

test "one address gets 16 transfers at once, even if its clients ask together" {
  with_server(() => {
    callers = List.filled_by(18, i => Caller.new("client-{i}"))
    replies = tasks.map(callers, caller => caller.ask(get_request("song")))
    expect replies.count(reply => reply is some(:packet(_, _))) == 16
    expect replies.count(reply => reply == :refused(:busy)) == 2
  })
}

test "SIGTERM doesn't wait for a download" {
  with_server(() => {
    expect Caller.new("ann").ask(get_request("song")) is some(:packet(_, _))
    since = checkpoint()
    send_sigterm()
    expect since.exit_codes() == [0] and checkpoint().at - since.at < 1000
  })
}
