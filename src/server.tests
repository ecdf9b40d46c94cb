// These tests are of whom the real server answers, and how many transfers it takes on.
import crc
import tasks
import server/scenarios { TestHost, host, kill, main_host, start, udp_connect_to, wait }
import /test/samples { get_request, hello_line, put_request, text_source }
import ./scenes { Caller, exchange, server_arguments, with_server }
import ./wire { Reply, Request, Ticket }

with scenarios

// A UDP port on another machine, which the test drives one datagram at a time.
type Remote { machine: TestHost, socket: net.Socket }

fn Remote.new(name: Str, port: net.Port) -> Remote {
  machine = host(name)
  Remote { machine, socket: machine.run_function(() => listen(port)) }
}

fn listen(port: net.Port) -> net.Socket {
  net.listen_udp("0.0.0.0", port) catch e { panic("can't listen: {e}") }
}

fn Remote.ask(self, ticket: Ticket, request: Request) -> (Ticket, Reply)? {
  _ = @machine.run_function(() => Udp.send(@socket, "server", 8090, request.encode(ticket)))
  @listen()
}

fn Remote.listen(self) -> (Ticket, Reply)? {
  var datagram = List<u8>()
  _ = @machine.run_function(() => {
    tasks.limit_waits(2s, () => Udp.receive(@socket, edit datagram, wire.max_datagram_size))
  })

  wire.decode_reply(datagram)
}

fn Remote.ticket(self) -> Ticket {
  (ticket, :welcome(none)) = @ask(wire.no_ticket, :hello(none)) else panic("no welcome")
  ticket
}

// ## Tickets

test "clients that say hello at once each get their own ticket" {
  with_server(() => {
    numbers = tasks.map_index(3, i => Caller.new("client-{i}").ticket.number)
    expect Set.of(numbers).size == 3
  })
}

fn hello_with(body: [u8]) -> List<u8> {
  content = concat(["FTN1H", List.filled(16, u8(0)), body])
  concat([content, crc.crc32(0, content).be_bytes()])
}

test "a hello with 8 bytes or none gets one welcome that repeats them, and no other size does" {
  with_server(() => {
    udp_connect_to("ann", 8090)
    size = each(0..=17)
    body = List.filled_by(size, i => u8(i + 1))
    welcome = exchange("ann", hello_with(body))
    if size is 0 | 8 {
      expect welcome.size == 25 + size and welcome[21..21 + size] == body
      expect exchange("ann", []).is_empty()

      (ticket, :welcome(_)) = wire.decode_reply(welcome) else panic("no welcome")
      expect Caller { name: "ann", ticket }.ask(get_request("song")) is some(:packet(_, _))
    } else {
      expect welcome.is_empty()
    }
  })
}

test "a datagram that isn't a request gets no reply" {
  with_server(() => {
    ann = Caller.new("ann")
    expect exchange("ann", "GET / HTTP/1.1\r\n\r\n").is_empty()
    expect exchange("ann", [0]).is_empty()
    expect exchange("ann", Reply.welcome(none).encode(ann.ticket)).is_empty()
  })
}

test "a forged or borrowed ticket gets one reply, which is no longer than the request" {
  with_server(() => {
    ann = Caller.new("ann")
    own = Caller.new("eve").ticket
    for ticket in [ann.ticket, wire.no_ticket, Ticket { ..own, number: ann.ticket.number }] {
      eve = Caller { name: "eve", ticket }
      expect eve.ask(get_request("song")) == :expired and eve.listen() is none
      expect eve.ask(:stop) == :expired
    }

    shortest = Request.stop.encode(own).size
    expect Reply.expired.encode(own).size <= shortest
      and Reply.welcome(none).encode(own).size <= shortest
    expect ann.ask(get_request("song")) is some(:packet(_, _))
  })
}

test "a ticket is void after a minute, or after a restart" {
  with_server(() => {
    ann = Caller.new("ann")
    wait(61s)
    expect ann.ask(get_request("song")) == :expired

    bob = Caller.new("bob")
    kill()
    start(server_arguments)
    expect bob.ask(get_request("song")) == :expired
  })
}

// The victim sends these itself, which is what the server sees when Eve forges its address.
test "a ticket from another address or port can't aim a download at anyone, or stop one" {
  with_server(() => {
    eve = Remote.new("eve", 5000)
    victim = if each(true, false) { Remote.new("victim", 5000) } else { Remote.new("eve", 5001) }
    ticket = eve.ticket()
    expect victim.ask(ticket, get_request("song")) == (ticket, :expired) and victim.listen() is none
    expect eve.ask(ticket, get_request("song")) is some((_, :packet(_, _)))

    expect victim.ask(ticket, :stop) == (ticket, :expired) and victim.listen() is none
    expect eve.listen() is some((_, :packet(_, _))) and eve.listen() is some((_, :packet(_, _)))
  })
}

// ## Places

test "one address gets 16 transfers at once, even if its clients ask together" {
  with_server(() => {
    callers = List.filled_by(18, i => Caller.new("client-{i}"))
    replies = tasks.map(callers, caller => caller.ask(get_request("song")))
    expect replies.count(reply => reply is some(:packet(_, _))) == 16
    expect replies.count(reply => reply == :refused(:busy)) == 2
  })
}

// Asks for the song from 17 ports of one machine at once. Returns the ports and how many got it.
fn crowd(name: Str) -> (List<Remote>, Int) {
  remotes = List.filled_by(17, i => Remote.new(name, net.Port(5000 + i)))
  replies = tasks.map(remotes, remote => remote.ask(remote.ticket(), get_request("song")))
  expect replies.all(reply => reply is some((_, :packet(_, _) | :refused(:busy))))
  served = replies.count(reply => reply is some((_, :packet(_, _))))
  (remotes, served)
}

test "each address gets its own 16 places, until the server has 64 transfers" {
  with_server(() => {
    crowds = ["ann", "bob", "cat", "dan"].map(name => crowd(name))
    expect crowds.all(((_, served)) => served == 16)
    expect crowd("eve").1 == 0
  })
}

test "info is answered while uploads hold all 64 places, and they all go on to be stored" {
  with_server(() => {
    source = text_source("hello")
    uploads = tasks.map_index(64, i => {
      remote = Remote.new(["ann", "bob", "cat", "dan"][i % 4], net.Port(5000 + i))
      ticket = remote.ticket()
      put = put_request("file-{i}", source.manifest)
      expect remote.ask(ticket, put) == (ticket, :progress(1))
      (remote, ticket)
    })

    expect crowd("eve").1 == 0
    main_host().write_file("files/a", "hello")
    process = host("ann").start_command("info a --server {main_host().address()}:8090")
    expect process.wait_for_exit(1s) == 0
    expect process.stdout() == hello_line

    for (remote, ticket) in uploads {
      expect remote.ask(ticket, :packet(source.packet(0))) == (ticket, :progress(0))
      expect remote.listen() is some((_, :stored(_)))
    }
  })
}
