// Reads the server's one socket, and answers each datagram.
import net
import ./tickets { Issuer, Tickets }
import ./wire { Reply }

// Returns once it's canceled or the socket fails.
pub fn serve(socket: net.Socket) {
  with Tickets = Issuer.new() {
    loop {
      var datagram = List<u8>()
      match Udp.receive(socket, edit datagram, wire.max_datagram_size) {
        :ok(_, sender) => handle_datagram(socket, sender, datagram)
        :refused | :timed_out => {}
        :closed | :canceled | :malformed => return
      }
    }
  }
}

// Only a request is answered, so two servers can't be set to answer each other forever.
fn handle_datagram(socket: net.Socket, sender: net.Peer, datagram: [u8]) {
  (_, request) = wire.decode_request(datagram) else return
  endpoint = sender.endpoint() else panic("a UDP sender has an address")
  match request {
    :hello => {
      ticket = Tickets.issue(endpoint, Clock.monotonic())
      _ = Udp.reply(socket, sender, Reply.welcome.encode(ticket))
    }
    :get(_) | :put(_) | :packet(_) | :stop => {}
  }
}
