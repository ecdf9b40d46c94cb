// These tests call the real server from several simulated machines, each with its own address.
import tasks
import server/scenarios { TestHost, host, main_host }
import /test/samples { get_request, hello_line, put_request, text_source }
import ./scenes { with_server }

with scenarios

// A UDP port on another machine, which the test drives one datagram at a time.
type Remote { machine: TestHost, socket: net.Socket }

fn Remote.new(name: Str, port: net.Port) -> Remote {
  machine = host(name)
  Remote { machine, socket: machine.run_function(() => listen(port)) }
}

fn listen(port: net.Port) -> net.Socket {
  net.listen_udp("0.0.0.0", port) catch e { panic("can't listen: {e}") }
}

fn Remote.ask(self, ticket: Ticket, request: Request) -> (Ticket, Reply)? {
  _ = @machine.run_function(() => Udp.send(@socket, "server", 8090, request.encode(ticket)))
  @listen()
}

fn Remote.listen(self) -> (Ticket, Reply)? {
  var datagram = List<u8>()
  _ = @machine.run_function(() => {
    tasks.limit_waits(2s, () => Udp.receive(@socket, edit datagram, wire.max_datagram_size))
  })

  wire.decode_reply(datagram)
}

fn Remote.ticket(self) -> Ticket {
  (ticket, :welcome(none)) = @ask(wire.no_ticket, :hello(none)) else panic("no welcome")
  ticket
}

// The victim sends these itself, which is what the server sees when Eve forges its address.
test "a ticket from another address or port can't aim a download at anyone, or stop one" {
  with_server(() => {
    eve = Remote.new("eve", 5000)
    victim = if each(true, false) { Remote.new("victim", 5000) } else { Remote.new("eve", 5001) }
    ticket = eve.ticket()
    expect victim.ask(ticket, get_request("song")) == (ticket, :expired) and victim.listen() is none
    expect eve.ask(ticket, get_request("song")) is some((_, :packet(_, _)))

    expect victim.ask(ticket, :stop) == (ticket, :expired) and victim.listen() is none
    expect eve.listen() is some((_, :packet(_, _))) and eve.listen() is some((_, :packet(_, _)))
  })
}

// Asks for the song from 17 ports of one machine at once. Returns the ports and how many got it.
fn crowd(name: Str) -> (List<Remote>, Int) {
  remotes = List.filled_by(17, i => Remote.new(name, net.Port(5000 + i)))
  replies = tasks.map(remotes, remote => remote.ask(remote.ticket(), get_request("song")))
  expect replies.all(reply => reply is some((_, :packet(_, _) | :refused(:busy))))
  served = replies.count(reply => reply is some((_, :packet(_, _))))
  (remotes, served)
}

test "each address gets its own 16 places, until the server has 64 transfers" {
  with_server(() => {
    crowds = ["ann", "bob", "cat", "dan"].map(name => crowd(name))
    expect crowds.all(((_, served)) => served == 16)
    expect crowd("eve").1 == 0
  })
}

test "info is answered while uploads hold all 64 places, and they all go on to be stored" {
  with_server(() => {
    source = text_source("hello")
    uploads = tasks.map_index(64, i => {
      remote = Remote.new(["ann", "bob", "cat", "dan"][i % 4], net.Port(5000 + i))
      ticket = remote.ticket()
      put = put_request("file-{i}", source.manifest)
      expect remote.ask(ticket, put) == (ticket, :progress(1))
      (remote, ticket)
    })

    expect crowd("eve").1 == 0
    main_host().write_file("files/a", "hello")
    process = host("ann").start_command("info a --server {main_host().address()}:8090")
    expect process.wait_for_exit(1s) == 0
    expect process.stdout() == hello_line

    for (remote, ticket) in uploads {
      expect remote.ask(ticket, :packet(source.packet(0))) == (ticket, :progress(0))
      expect remote.listen() is some((_, :stored(_)))
    }
  })
}
