// A bad link for tests. It passes datagrams between one client and a server on this machine, and
// loses, damages, repeats and reorders them in both directions.
import net
import random

// Runs until it's canceled. `loss` is the chance that a datagram is lost, and any that's larger
// than `max_size` always is.
pub fn run(own_port: net.Port, server_port: net.Port, loss: F64, max_size: Size = 2000) {
  socket = net.listen_udp("127.0.0.1", own_port) catch e { panic("can't listen: {e}") }
  var rng = random.new(7), client: net.Peer? = none, held_back = Map<Bool, List<u8>>()
  loop {
    var datagram = List<u8>()
    :ok(_, sender) = Udp.receive(socket, edit datagram, max_size) else return
    is_from_server = sender.endpoint()?.port == u16(server_port)
    if not is_from_server { client = sender }

    if rng.chance(loss) { continue }
    if rng.chance(0.05) { datagram[rng.below(datagram.size)] ^= 1 }
    if rng.chance(0.2) {
      swap(edit datagram, edit held_back.get_or_insert(is_from_server, []))
    }

    if datagram.is_empty() { continue }

    copies = if rng.chance(0.1) { 2 } else { 1 }
    for _ in 0..copies {
      if not is_from_server {
        _ = Udp.send(socket, "127.0.0.1", server_port, datagram)
      } else if client is some(peer) {
        _ = Udp.reply(socket, peer, datagram)
      }
    }
  }
}
