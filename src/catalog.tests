import ./fountain { FileSize, Manifest }

fn key_of(name: Str, length: FileSize = 3000) -> Key {
  Key.new(:put, name, Manifest { length, checksum: [0; 32] })
}

fn second(count: u8) -> Moment { Moment.from_seconds(count) }

// A catalog at its limit. Each row has a name, its packets and the second of its last useful one.
fn full_catalog(rows: [(Str, Size, u8)]) -> Catalog {
  entries = Map.of(rows, ((name, packets, at)) => {
    (key_of(name), Entry { packets, last_useful: second(at) })
  })

  Catalog.new(rows.size, entries)
}

fn Catalog.admit_new(edit self, key: Key) -> Admission { @admit(@join(key), second(9)) }

test "idle partials make way by fewest packets and then by age, and those in use never do" {
  var catalog = full_catalog([("a", 2, 0), ("b", 1, 5), ("c", 1, 4), ("used", 1, 0)])
  expect catalog.admit_new(key_of("used")) == :granted
  for name in ["c", "b", "a"] {
    expect catalog.admit_new(key_of("after {name}")) == :replacing(key_of(name))
  }

  expect catalog.admit_new(key_of("last")) == :refused
}

test "a partial is in use until its last user leaves, and a refused user stays without one" {
  var catalog = full_catalog([("a", 1, 0)])
  users = [catalog.join(key_of("a")), catalog.join(key_of("a"))]
  late = catalog.join(key_of("b"))
  for user in users {
    catalog.leave(user)
    expect catalog.admit(late, second(9)) == :refused
  }

  expect catalog.admit_new(key_of("b")) == :replacing(key_of("a"))
}

test "the users of a stored name keep nothing more" {
  var catalog = full_catalog([("a", 1, 0), ("b", 1, 0)])
  rival = catalog.join(key_of("a", length: 5))
  other = catalog.join(key_of("b"))
  expect catalog.close_name(partial.hash_name("a")) == [key_of("a")]
  expect catalog.admit(rival, second(9)) == :refused
  expect catalog.admit(other, second(9)) == :granted
}

test "a partial expires 7 days after its last useful packet, and not if the clock goes back" {
  catalog = full_catalog([("a", 1, 1), ("b", 1, 2)])
  expect catalog.expired(second(1) + 168h) == [key_of("a")]
  expect catalog.expired(second(1) - 168h).is_empty()
}
