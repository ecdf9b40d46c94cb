// Works out how much a receiver still doesn't know, from which blocks its packets mixed. It never
// looks at a payload.
//
// An *ambiguity* is a set of blocks that could all be inverted without changing any packet so far.
// At first each block is one by itself. A packet *sees* an ambiguity if it mixes an odd number of
// its blocks. One that sees none is redundant. Otherwise it rules out one of those that it sees,
// which is merged into the others, so that it no longer sees them. The file is determined when no
// ambiguity is left. In linear algebra's terms, they're a basis of the packets' null space.
import ./fountain { BlockCount }

const group_size = 64

// Ambiguities are kept in groups of 64, which are tested and merged together. Bit `i` of
// `groups[g][block]` says whether ambiguity `64 * g + i` includes that block.
pub type Rank {
  pub readonly block_count: BlockCount,
  pub readonly missing: BlockCount,  // How many more useful packets it takes.
  groups: List<List<u64>>,
}

pub fn Rank.new(block_count: BlockCount) -> Rank {
  groups = List.filled_by(block_count.ceil_div(group_size), group => {
    List.filled_by(block_count, block => own_bit(block, group))
  })

  Rank { block_count, missing: block_count, groups }
}

fn own_bit(block: Int, group: Int) -> u64 {
  require block >= 0

  if block / group_size == group { u64(1) << (block % group_size) } else { 0 }
}

// Takes in a packet that mixes these blocks. Returns false if it's redundant.
pub fn Rank.add(edit self, blocks: [Size]) -> Bool {
  require every block in blocks { block < @block_count }

  seen = @groups.map(words => mix(words, blocks))
  group = seen.find_where(bits => bits != 0) else return false
  ruled_out = blocks_with_bit(@groups[group], seen[group].trailing_zeros())

  // Merging it into itself erases it.
  for at, bits in seen {
    if bits != 0 { merge(edit @groups[at], bits, ruled_out) }
  }

  @missing -= 1
  true
}

fn mix(words: [u64], blocks: [Size]) -> u64 {
  var mixed: u64 = 0
  for block in blocks { mixed ^= words[block] }

  mixed
}

fn blocks_with_bit(words: [u64], bit: Int) -> List<Size> {
  require 0 <= bit < group_size

  var blocks = List<Size>()
  for block, word in words {
    if ((word >> bit) & 1) == 1 { blocks.push(block) }
  }

  blocks
}

// Merges the ambiguity that has these blocks into those of a group that `bits` names.
fn merge(edit words: [u64], bits: u64, blocks: [Size]) {
  for block in blocks { words[block] ^= bits }
}
