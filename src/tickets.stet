// A sender's address can be forged, so a client has to bring back a ticket that was sent to its
// address before the server does anything for it. Tickets aren't stored, so forged hellos can't
// fill the server's memory.
import addr
import sha256
import ./wire { Ticket }

// How long after it was issued a ticket can begin a transfer. By then its address may be someone
// else's.
pub const shelf_life = 60s

pub shared port Tickets = Issuer { issue, is_genuine, is_fresh }

// A ticket's number is the time that it was issued, in microseconds since `started`.
pub type Issuer { key: List<u8>, started: MonotonicTime, last_number: u64 = 0 }
  claim @key.size == 32

// Each run of the server has its own key, so a restart voids every ticket.
pub fn Issuer.new() -> Issuer { Issuer { key: Random.bytes(32), started: Clock.monotonic() } }

pub fn Issuer.issue(edit self, to: addr.Endpoint, now: MonotonicTime) -> Ticket {
  // No two tickets have the same number.
  claim result.number == @last_number and @last_number > old @last_number
  claim @is_genuine(result, to)

  @last_number = max(@last_number + 1, @number_at(now))
  Ticket { number: @last_number, seal: @seal(@last_number, to) }
}

pub fn Issuer.is_genuine(self, ticket: Ticket, holder: addr.Endpoint) -> Bool {
  claim result
    == (sha256.hmac_bytes(@key, sealed_bytes(ticket.number, holder)).be64(0) == ticket.seal)

  ticket.seal == @seal(ticket.number, holder)
}

pub fn Issuer.is_fresh(self, ticket: Ticket, now: MonotonicTime) -> Bool {
  i128(@number_at(now)) - ticket.number <= shelf_life.micros()
}

fn Issuer.number_at(self, now: MonotonicTime) -> u64 { u64((now - @started).micros()) }

fn Issuer.seal(self, number: u64, holder: addr.Endpoint) -> u64 {
  sha256.hmac_bytes(@key, sealed_bytes(number, holder)).be64(0) else panic("a digest has 32 bytes")
}

fn sealed_bytes(number: u64, holder: addr.Endpoint) -> List<u8> {
  concat([number.be_bytes(), holder.port.be_bytes(), holder.address.bytes()])
}

// A seal covers the whole number, address and port, so using it for any others means breaking HMAC.
pub proof fn seal_covers_all(a: u64, a_holder: addr.Endpoint, b: u64, b_holder: addr.Endpoint) {
  claim (sealed_bytes(a, a_holder) == sealed_bytes(b, b_holder))
    == (a == b and a_holder == b_holder)
}
