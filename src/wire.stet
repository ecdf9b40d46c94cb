// The datagrams that clients and the server exchange, as PROTOCOL.md describes them.
import crc
import cursor { Cursor }
import ./decoder { Report }
import ./fountain { BlockCount, FileSize, Manifest, Packet }

const magic = "FTN1"

// An Ethernet frame has room for this much over IPv4, and every message is smaller.
pub const max_datagram_size = 1472

// Anyone can ask in another's name, so a question has as much padding as an answer has body.
const padding = [u8(0); 36]

// Names one transfer. Only the server can work out the seal for a number and an address. A question
// has random bytes in its place, which the reply repeats.
pub data Ticket { number: u64, seal: u64 }

pub const no_ticket = Ticket { number: 0, seal: 0 }

// A number that the client makes up for its hello, and that the welcome repeats. Older clients send
// none.
pub type Nonce = u64

// In packets a second.
pub type Rate = Int where 1 <= it <= 65_535

// The name and the length are as the client sent them, so that the server can say what's wrong.
pub data Download { name: Text, rate: Rate }
pub data Upload { name: Text, length: u32, checksum: [u8; 32] }

pub fn Upload.new(name: Str, manifest: Manifest) -> Upload {
  Upload { name, length: u32(manifest.length), checksum: manifest.checksum }
}

pub type Request =
  | hello(Nonce?)
  | get(Download)
  | put(Upload)
  | packet(Packet)
  | stop
  | question(name: Text)

pub type Reply =
  | welcome(Nonce?)
  | expired
  | packet(Manifest, Packet)
  | progress(missing: BlockCount)
  | stored(Report)
  | already_stored
  | stopped
  | refused(Refusal)
  | answer(Manifest)

// What a question may be told.
pub type Answer = Reply where it is :answer(_) | :refused(_)

// No answer is longer than this, and no question is shorter.
pub const max_answer_size = 61

pub table Refusal | code: u8 | message: Literal {
  bad_name        | 1        | "that name isn't allowed"
  not_found       | 2        | "there's no such file"
  too_large       | 3        | "the file is larger than 16 MiB"
  name_taken      | 4        | "a different file has that name"
  mismatch        | 5        | "the rebuilt file doesn't match its length and checksum"
  busy            | 6        | "the server has too many transfers"
  disk_full       | 7        | "the server's disk is full"
  failed          | 8        | "the server failed"
  no_packets      | 9        | "no packet has reached the server for 2 minutes; the link may drop large datagrams"
}

pub Refusal is Shown {
  fn text(self) -> LogLine { "{@message}" }
}

// The bytes aren't a message of this protocol.
data Malformed {}

pub fn Request.encode(self, ticket: Ticket) -> List<u8> {
  match self {
    :hello(nonce) => frame('H', ticket, nonce_bytes(nonce))
    :get(Download { name, rate }) => frame('G', ticket, concat([u16(rate).be_bytes(), name]))
    :put(Upload { name, length, checksum }) =>
      frame('P', ticket, concat([length.be_bytes(), checksum, name]))
    :packet(packet) => frame('D', ticket, packet_bytes(packet))
    :stop => frame('S', ticket, [])
    :question(name) => frame('I', ticket, concat([padding, name]))
  }
}

pub fn Reply.encode(self, ticket: Ticket) -> List<u8> {
  claim if self is :answer(_) | :refused(_) { result.size <= max_answer_size }

  match self {
    :welcome(nonce) => frame('w', ticket, nonce_bytes(nonce))
    :expired => frame('x', ticket, [])
    :packet(manifest, packet) =>
      frame('d', ticket, concat([manifest_bytes(manifest), packet_bytes(packet)]))
    :progress(missing) => frame('p', ticket, u32(missing).be_bytes())
    :stored(Report { blocks, extra, eliminated }) => {
      body = concat([u32(blocks).be_bytes(), extra.be_bytes(), u32(eliminated).be_bytes()])
      frame('k', ticket, body)
    }
    :already_stored => frame('a', ticket, [])
    :stopped => frame('s', ticket, [])
    :refused(refusal) => frame('r', ticket, [refusal.code])
    :answer(manifest) => frame('i', ticket, manifest_bytes(manifest))
  }
}

fn nonce_bytes(nonce: Nonce?) -> List<u8> {
  if nonce is some(number) { copy number.be_bytes()[..] } else { [] }
}

fn manifest_bytes(manifest: Manifest) -> List<u8> {
  concat([u32(manifest.length).be_bytes(), manifest.checksum])
}

fn packet_bytes(packet: Packet) -> List<u8> { concat([packet.seed.be_bytes(), packet.payload]) }

pub fn decode_request(datagram: [u8]) -> (Ticket, Request)? {
  claim if result is some((_, :question(_))) { datagram.size >= max_answer_size }

  unframe(datagram, read_request)
}

pub fn decode_reply(datagram: [u8]) -> (Ticket, Reply)? { unframe(datagram, read_reply) }

fn read_request(kind: u8, edit body: Cursor) -> Request {
  match kind {
    'H' => :hello(read_nonce(edit body))
    'G' => {
      rate = Rate.of(body.be16()) else fail Malformed {}
      :get(Download { rate, name: read_name(edit body) })
    }
    'P' => {
      length = body.be32()
      checksum = read_checksum(edit body)
      :put(Upload { length, checksum, name: read_name(edit body) })
    }
    'D' => :packet(read_packet(edit body))
    'S' => :stop
    'I' => {
      if body.bytes(padding.size) != padding { fail Malformed {} }
      :question(read_name(edit body))
    }
    else => fail Malformed {}
  }
}

fn read_reply(kind: u8, edit body: Cursor) -> Reply {
  match kind {
    'w' => :welcome(read_nonce(edit body))
    'x' => :expired
    'd' => {
      manifest = read_manifest(edit body)
      :packet(manifest, read_packet(edit body))
    }
    'p' => :progress(read_block_count(edit body))
    'k' => {
      blocks = read_block_count(edit body)
      extra = body.be64()
      :stored(Report { blocks, extra, eliminated: read_block_count(edit body) })
    }
    'a' => :already_stored
    's' => :stopped
    'r' => {
      code = body.u8()
      :refused(Refusal.all.first_where(refusal => refusal.code == code) else fail Malformed {})
    }
    'i' => :answer(read_manifest(edit body))
    else => fail Malformed {}
  }
}

fn read_nonce(edit body: Cursor) -> Nonce? {
  if body.is_at_end() { none } else { body.be64() }
}

fn read_name(edit body: Cursor) -> Text {
  body.bytes(body.remaining()).utf8() else fail Malformed {}
}

fn read_checksum(edit body: Cursor) -> [u8; 32] {
  var checksum = [u8(0); 32]
  checksum.copy_from(body.bytes(32))
  checksum
}

fn read_manifest(edit body: Cursor) -> Manifest {
  length = FileSize.of(body.be32()) else fail Malformed {}
  Manifest { length, checksum: read_checksum(edit body) }
}

fn read_block_count(edit body: Cursor) -> BlockCount {
  BlockCount.of(body.be32()) else fail Malformed {}
}

fn read_packet(edit body: Cursor) -> Packet {
  seed = body.be64()
  Packet { seed, payload: copy body.bytes(fountain.block_size) }
}

fn frame(kind: u8, ticket: Ticket, body: [u8]) -> List<u8> {
  var datagram = copy magic.bytes
  datagram.push(kind)
  datagram.put_be64(ticket.number)
  datagram.put_be64(ticket.seal)
  datagram.extend(body)
  datagram.put_be32(crc.crc32(0, datagram))
  datagram
}

// Returns none unless the datagram is intact and `read_body` accepts the whole of its body.
fn unframe<T: Owned>(
  datagram: [u8],
  read_body: fn(u8, edit Cursor) -> T fails Malformed | cursor.Error,
) -> (Ticket, T)? {
  content = try datagram.slice(0, datagram.size - 4)
  if datagram.be32(content.size) != crc.crc32(0, content) { return none }

  var fields = cursor.new(try content.strip_prefix(magic))
  {
    kind = fields.u8()
    ticket = Ticket { number: fields.be64(), seal: fields.be64() }
    message = read_body(kind, edit fields)
    if fields.is_at_end() { (ticket, message) } else { none }
  } catch _ {
    none
  }
}
