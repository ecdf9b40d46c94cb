import codec

// A Packet's payload has to be a whole block, which a generated list seldom is.
fn filled_packet(seed: u64, fill: u8) -> Packet {
  Packet { seed, payload: List.filled(1024, fill) }
}

test "a message has the bytes that the protocol says" {
  request = Request.get(Download { name: "a.txt", rate: 1000 })
  expect codec.hex(request.encode(Ticket { number: 1, seal: 2 }))
    == "46544e3147" + "0000000000000001" + "0000000000000002" + "03e8612e747874" + "a105e38b"
}

fn framed_hex(kind: u8, body: Str, crc: Str) -> Text {
  "46544e31{codec.hex([kind])}00000000000000010000000000000002{body}{crc}"
}

// Both ends could change together, and only another client would notice. The CRCs are from zlib.
test "so does every other kind of message" {
  ticket = Ticket { number: 1, seal: 2 }
  (checksum, checksum_hex) = ([u8(0xcc); 32], "cc".repeat(32))
  (packet, packet_hex) = (filled_packet(0x304, 0xee), "0000000000000304" + "ee".repeat(1024))
  requests: List<(Request, u8, Text, Text)> = [
    (:hello(none), 'H', "", "dfea9aa4"),
    (:hello(0x0102_0304_0506_0708), 'H', "0102030405060708", "e60f98ad"),
    (
      :put(Upload { name: "a", length: 258, checksum }),
      'P',
      "00000102{checksum_hex}61",
      "7976a454",
    ),
    (:packet(packet), 'D', packet_hex, "381dbd0b"),
    (:stop, 'S', "", "7d3117c3"),
    (:question("a"), 'I', "00".repeat(36) + "61", "b73245ff"),
  ]

  for (request, kind, body, crc) in requests {
    expect codec.hex(request.encode(ticket)) == framed_hex(kind, body, crc)
  }

  replies: List<(Reply, u8, Text, Text)> = [
    (:welcome(none), 'w', "", "209a02f6"),
    (:welcome(0x0102_0304_0506_0708), 'w', "0102030405060708", "ec6d9e00"),
    (:expired, 'x', "", "e6183123"),
    (
      :packet(Manifest { length: 258, checksum }, packet),
      'd',
      "00000102{checksum_hex}{packet_hex}",
      "db586c57",
    ),
    (:progress(258), 'p', "00000102", "afffd664"),
    (
      :stored(Report { blocks: 5, extra: 6, eliminated: 4 }),
      'k',
      "00000005000000000000000600000004",
      "eb59cc20",
    ),
    (:already_stored, 'a', "", "90ff2c83"),
    (:stopped, 's', "", "53922539"),
    (:refused(:busy), 'r', "06", "8b65e674"),
    (:answer(Manifest { length: 258, checksum }), 'i', "00000102{checksum_hex}", "c0299ff8"),
  ]

  for (reply, kind, body, crc) in replies {
    expect codec.hex(reply.encode(ticket)) == framed_hex(kind, body, crc)
  }
}

test "each refusal has the number that the protocol says" {
  in_order: List<Refusal> = [
    :bad_name,
    :not_found,
    :too_large,
    :name_taken,
    :mismatch,
    :busy,
    :disk_full,
    :failed,
    :no_packets,
  ]
  for at, refusal in in_order {
    expect Reply.refused(refusal).encode(no_ticket)[21] == at + 1
  }
}

test "a packet reads back in both directions" (manifest: Manifest, seed: u64, fill: u8) {
  request = Request.packet(filled_packet(seed, fill))
  expect decode_request(request.encode(no_ticket)) == (no_ticket, request)

  reply = Reply.packet(manifest, filled_packet(seed, fill))
  expect decode_reply(reply.encode(no_ticket)) == (no_ticket, reply)
  expect reply.encode(no_ticket).size == 1093
}

test "numbers outside their ranges are rejected" {
  expect decode_request(frame('G', no_ticket, [0, 0, 'a'])) is none
  expect decode_reply(frame('p', no_ticket, u32(16_385).be_bytes())) is none
  expect decode_reply(frame('r', no_ticket, [0])) is none

  too_long = concat([u32((16 << 20) + 1).be_bytes(), List.filled(32 + 8 + 1024, u8(0))])
  expect decode_reply(frame('d', no_ticket, too_long)) is none
  expect decode_reply(frame('i', no_ticket, too_long[..36])) is none
}

test "a question without all of its padding is rejected" {
  expect decode_request(frame('I', no_ticket, concat([List.filled(each(0..36), u8(0)), "a"])))
    is none
  expect decode_request(frame('I', no_ticket, "a".repeat(40))) is none
}

test "a request reads back as it was written" (ticket: Ticket, request: Request) {
  expect decode_request(request.encode(ticket)) == (ticket, request)
  expect decode_reply(request.encode(ticket)) is none
}

test "a reply reads back as it was written" (ticket: Ticket, reply: Reply) {
  expect decode_reply(reply.encode(ticket)) == (ticket, reply)
  expect decode_request(reply.encode(ticket)) is none
}

test "a damaged or shortened datagram is rejected" (request: Request, place: u16, flips: u8) {
  var datagram = request.encode(no_ticket)
  at = Int(place) % datagram.size
  expect decode_request(datagram[..at]) is none

  datagram[at] ^= max(flips, 1)
  expect decode_request(datagram) is none
}

// Replaces the end of a message's body, and gives it the right CRC again.
fn with_new_tail(datagram: [u8], cut: u8, tail: [u8]) -> List<u8> {
  body = datagram[21..datagram.size - 4]
  frame(datagram[4], no_ticket, concat([body[..max(body.size - cut, 0)], tail]))
}

test "a request has only one spelling" (sent: Request, cut: u8, tail: List<u8>) {
  datagram = with_new_tail(sent.encode(no_ticket), cut, tail)
  if decode_request(datagram) is some((_, request)) { expect request.encode(no_ticket) == datagram }
}

test "a reply has only one spelling" (sent: Reply, cut: u8, tail: List<u8>) {
  datagram = with_new_tail(sent.encode(no_ticket), cut, tail)
  if decode_reply(datagram) is some((_, reply)) { expect reply.encode(no_ticket) == datagram }
}
