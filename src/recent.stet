// A map that forgets its oldest entries, a half at a time.

// It keeps at least the last `min_size` entries that were put, and at most twice as many.
pub type Recent<K: Key + Copy, V: Owned + Equal + Copy> {
  pub readonly min_size: MinSize,
  newer: Map<K, V> = Map(),
  older: Map<K, V> = Map(),
}
  claim @newer.size <= @min_size and @older.size <= @min_size

pub type MinSize = Size where it > 0

// An entry that a later one for its key hides counts too.
pub spec fn Recent.holds(self, key: K, value: V) -> Bool {
  @newer.get(key) == value or @older.get(key) == value
}

pub spec fn Recent.has(self, key: K) -> Bool { @newer.has(key) or @older.has(key) }

pub fn Recent.new(min_size: MinSize) -> Recent<K, V> { Recent { min_size } }

pub fn Recent.size(self) -> Int { @newer.size + @older.size }

pub fn Recent.get(self, key: K) -> read V? { @newer.get(key) else @older.get(key) }

pub fn Recent.put(edit self, take key: K, take value: V) {
  claim never panics

  if @newer.size >= @min_size { @older = replace(edit @newer, Map()) }
  @newer[key] = value
}
