// The datagrams that clients and the server exchange, as PROTOCOL.md describes them.
import crc
import cursor { Cursor }

const magic = "FTN1"

// An Ethernet frame has room for this much over IPv4, and every message is smaller.
pub const max_datagram_size = 1472

// Names one transfer. Only the server can work out the seal for a number and an address.
pub data Ticket { number: u64, seal: u64 }

pub const no_ticket = Ticket { number: 0, seal: 0 }

pub type Request = hello

pub type Reply = welcome

// The bytes aren't a message of this protocol, or they were damaged on the way.
pub data Malformed {}

pub fn Request.encode(self, ticket: Ticket) -> List<u8> {
  match self {
    :hello => frame('H', ticket, [])
  }
}

pub fn Reply.encode(self, ticket: Ticket) -> List<u8> {
  match self {
    :welcome => frame('w', ticket, [])
  }
}

pub fn decode_request(datagram: [u8]) -> (Ticket, Request)? {
  unframe(datagram, (kind, edit _body) => match kind {
    'H' => Request.hello
    else => fail Malformed {}
  })
}

pub fn decode_reply(datagram: [u8]) -> (Ticket, Reply)? {
  unframe(datagram, (kind, edit _body) => match kind {
    'w' => Reply.welcome
    else => fail Malformed {}
  })
}

fn frame(kind: u8, ticket: Ticket, body: [u8]) -> List<u8> {
  var datagram = copy magic.bytes
  datagram.push(kind)
  datagram.put_be64(ticket.number)
  datagram.put_be64(ticket.seal)
  datagram.extend(body)
  datagram.put_be32(crc.crc32(0, datagram))
  datagram
}

// Returns none unless the datagram is intact and `read_body` accepts the whole of its body.
fn unframe<T: Owned>(
  datagram: [u8],
  read_body: fn(u8, edit Cursor) -> T fails Malformed | cursor.Error,
) -> (Ticket, T)? {
  content = try datagram.slice(0, datagram.size - 4)
  if datagram.be32(content.size) != crc.crc32(0, content) { return none }

  var fields = cursor.new(try content.strip_prefix(magic))
  {
    kind = fields.u8()
    ticket = Ticket { number: fields.be64(), seal: fields.be64() }
    message = read_body(kind, edit fields)
    if fields.is_at_end() { (ticket, message) } else { none }
  } catch _ {
    none
  }
}
