test "only the last minute is kept, and older numbers count as used" {
  var used = Used.new()
  for step in 0..20_000 { used.add(u64(step) * 10_000) }

  last: u64 = 199_990_000
  expect used.has(last) and not used.has(last - 1) and not used.has(last + 1)
  expect used.has(last - 60_000_000) and not used.has(last - 59_999_999)
  expect used.has(last - 61_000_001)

  // A transfer that began long ago may end now.
  used.add(1)
  expect used.has(1) and used.pages.size * page_size / 8 < 8_000_000
  expect not used.pages.has(0)
}
