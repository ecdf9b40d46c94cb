// Textbook Gaussian elimination, which the fast code is compared with. It shares no code with it.

// Each row is a sum of packets, and is kept under the lowest block that it mixes.
pub type Model { rows: Map<Int, Set<Int>> = Map() }

pub fn Model.new() -> Model { Model {} }

pub fn Model.rank(self) -> Int { @rows.size }

// Returns false if the packet is an exclusive-or of earlier ones.
pub fn Model.add(edit self, blocks: [Size]) -> Bool {
  var row = Set<Int>()
  for block in blocks { row.add(block) }

  while row.keys().min() is some(lowest) {
    other = @rows.get(lowest) else {
      @rows[lowest] = row
      return true
    }

    row = row.difference(other).union(other.difference(row))
  }

  false
}
