test "a request reads back as it was written" (ticket: Ticket, request: Request) {
  expect decode_request(request.encode(ticket)) == (ticket, request)
  expect decode_reply(request.encode(ticket)) is none
}

test "a reply reads back as it was written" (ticket: Ticket, reply: Reply) {
  expect decode_reply(reply.encode(ticket)) == (ticket, reply)
  expect decode_request(reply.encode(ticket)) is none
}

test "a damaged or shortened datagram is rejected" (request: Request, place: u16, flips: u8) {
  var datagram = request.encode(no_ticket)
  at = Int(place) % datagram.size
  expect decode_request(datagram[..at]) is none

  datagram[at] ^= max(flips, 1)
  expect decode_request(datagram) is none
}

// Replaces the end of a message's body, and gives it the right CRC again.
fn with_new_tail(datagram: [u8], cut: u8, tail: [u8]) -> List<u8> {
  body = datagram[21..datagram.size - 4]
  frame(datagram[4], no_ticket, concat([body[..max(body.size - cut, 0)], tail]))
}

test "a request has only one spelling" (sent: Request, cut: u8, tail: List<u8>) {
  datagram = with_new_tail(sent.encode(no_ticket), cut, tail)
  if decode_request(datagram) is some((_, request)) { expect request.encode(no_ticket) == datagram }
}

test "a reply has only one spelling" (sent: Reply, cut: u8, tail: List<u8>) {
  datagram = with_new_tail(sent.encode(no_ticket), cut, tail)
  if decode_reply(datagram) is some((_, reply)) { expect reply.encode(no_ticket) == datagram }
}
