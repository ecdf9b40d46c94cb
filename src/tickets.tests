test "a ticket is genuine only for its own holder, number and issuer" (holder: addr.Endpoint) {
  var issuer = Issuer.new()
  ticket = issuer.issue(holder, Clock.monotonic())
  expect issuer.is_genuine(ticket, holder) and not Issuer.new().is_genuine(ticket, holder)

  for bit in 0..64 {
    flip = u64(1) << bit
    expect not issuer.is_genuine(Ticket { ..ticket, number: ticket.number ^ flip }, holder)
    expect not issuer.is_genuine(Ticket { ..ticket, seal: ticket.seal ^ flip }, holder)
    for other in neighbors(holder, bit) { expect not issuer.is_genuine(ticket, other) }
  }
}

// Endpoints that differ from this one in a single bit.
fn neighbors(holder: addr.Endpoint, bit: Int) -> List<addr.Endpoint> {
  flip = u64(1) << bit
  addresses: List<addr.Addr> = match holder.address {
    :v4(bits) => [:v4(bits ^ (u32(1) << (bit % 32)))]
    :v6(high, low) => [:v6(high ^ flip, low), :v6(high, low ^ flip)]
  }

  addresses.map(address => addr.Endpoint { ..holder, address })
    + [addr.Endpoint { ..holder, port: holder.port ^ (u16(1) << (bit % 16)) }]
}

test "a ticket is fresh for a minute from when it was issued" {
  var issuer = Issuer.new()
  issued = Clock.monotonic() + each(0s, 1s, 1000h)
  ticket = issuer.issue(addr.Endpoint { address: :v4(1), port: 1 }, issued)
  expect issuer.is_fresh(ticket, issued) and issuer.is_fresh(ticket, issued + 60s)
  expect not issuer.is_fresh(ticket, issued + 60s + 1ms)
}
