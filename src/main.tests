// These tests run the real main on a simulated network, disk and clock.
import server/scenarios { checkpoint, send_sigterm, udp_connect_to, write_bytes }
import ./wire { Reply, Request, Ticket }

with scenarios

fn with_server(scene: fn()) {
  scenarios.run(main, settings: ["serve", "--listen", "127.0.0.1:8090"], scene)
}

// Sends a datagram, unless it's empty, and returns the next to arrive. That's empty if none does.
fn exchange(client: Str, datagram: [u8], limit: Duration = 200ms) -> List<u8> {
  write_bytes(client, datagram, limit).bytes()
}

fn get_ticket(client: Str) -> Ticket {
  udp_connect_to(client, 8090)
  reply = wire.decode_reply(exchange(client, Request.hello.encode(wire.no_ticket)))
  (ticket, :welcome) = reply else panic("no welcome")
  ticket
}

test "clients that say hello at once each get their own ticket" {
  with_server(() => {
    numbers = tasks.map_index(3, i => get_ticket("client-{i}").number)
    expect Set.of(numbers).size == 3
  })
}

test "a datagram that isn't a request gets no reply" {
  with_server(() => {
    ticket = get_ticket("ann")
    expect exchange("ann", "GET / HTTP/1.1\r\n\r\n").is_empty()
    expect exchange("ann", [0]).is_empty()
    expect exchange("ann", Reply.welcome.encode(ticket)).is_empty()
  })
}

test "SIGTERM stops the server at once" {
  with_server(() => {
    since = checkpoint()
    send_sigterm()
    expect since.exit_codes() == [0] and checkpoint().at - since.at < 1000
  })
}
