// Works out how much a receiver still doesn't know, from which blocks its packets mixed. It never
// looks at a payload.
//
// An *ambiguity* is a set of blocks that could all be inverted without changing any packet so far.
// At first each block is one by itself. A packet *sees* an ambiguity if it mixes an odd number of
// its blocks. One that sees none is redundant. Otherwise it rules out one of those that it sees,
// which is merged into the others, so that it no longer sees them. The file is determined when no
// ambiguity is left. In linear algebra's terms, they're a basis of the packets' null space.
part proofs/rank

import ./fountain { BlockCount }

const group_size = 64

// What a packet that mixes these blocks would carry, if each block were one word.
pub spec fn payload_of(words: [u64], blocks: [Size]) -> u64 {
  last = blocks.last() else return 0
  payload_of(words, blocks[..blocks.size - 1]) ^ (words.get(last) else 0)
}

// `difference` is the exclusive-or of two files, and none of the packets tells them apart.
pub spec fn is_unseen(difference: [u64], packets: [List<Size>]) -> Bool {
  every blocks in packets { payload_of(difference, blocks) == 0 }
}

// No two different files give the same packets. Their order plays no part in this.
pub spec fn determine_file(packets: [List<Size>], block_count: Int) -> Bool {
  every difference: List<u64> {
    if difference.size == block_count and is_unseen(difference, packets) {
      every word in difference { word == 0 }
    }
  }
}

// Ambiguities are kept in groups of 64, which are tested and merged together. Bit `i` of
// `groups[g][block]` says whether ambiguity `64 * g + i` includes that block.
pub type Rank {
  pub readonly block_count: BlockCount,
  pub readonly missing: BlockCount,  // How many more useful packets it takes.
  pub readonly received: ProofOnly<List<List<Size>>>,
  pub readonly useful: ProofOnly<List<List<Size>>>,  // Those that were progress.
  groups: List<List<u64>>,
  is_left: ProofOnly<List<Bool>>,  // For each ambiguity.
}
  // Nothing is missing exactly when the packets so far determine every block.
  claim (@missing == 0) == determine_file(@received, @block_count)
  // The useful ones then do so by themselves.
  claim if @missing == 0 { determine_file(@useful, @block_count) }
  claim @is_left.size == @block_count and @missing == @is_left.count(left => left)
  claim is_basis(@groups, @is_left, @received) and is_basis(@groups, @is_left, @useful)

pub fn Rank.new(block_count: BlockCount) -> Rank {
  claim result.block_count == block_count and result.missing == block_count
  claim result.received.size == 0 and result.useful.size == 0

  groups = List.filled_by(block_count.ceil_div(group_size), group => {
    List.filled_by(block_count, block => own_bit(block, group))
  })

  spec is_left = range_list(0, block_count).map(_ => true)
  Rank {
    block_count,
    missing: block_count,
    received: proof_only([]),
    useful: proof_only([]),
    groups,
    is_left: proof_only(is_left),
  }
}

fn own_bit(block: Size, group: Int) -> u64 {
  if block / group_size == group { u64(1) << (block % group_size) } else { 0 }
}

// Takes in a packet that mixes these blocks. Returns false if it's redundant.
pub fn Rank.add(edit self, blocks: [Size]) -> Bool {
  require every block in blocks { block < @block_count }
  claim never panics
  claim @received == old @received + [blocks] and @block_count == old @block_count
  claim @missing == old @missing - Int(result)
  claim @useful == if result { old @useful + [blocks] } else { old @useful }

  // A packet is progress only if it tells apart two files that the earlier ones couldn't.
  claim if result {
    any difference: List<u64> {
      is_unseen(difference, old @received) and payload_of(difference, blocks) != 0
    }
  }

  // So a duplicate never is.
  claim if (old @received).has(blocks) { not result }

  spec before = @groups
  spec earlier = @received
  @received = proof_only(@received + [blocks])
  seen = @groups.map(words => mix(words, blocks))
  group = seen.find_where(bits => bits != 0) else {
    proof basis_decides(@groups, @is_left, @received)
    return false
  }

  bit = seen[group].trailing_zeros()
  prove has_bit(seen[group], bit)
  rule_out(edit @groups, seen, group, bit)
  proof ruling_out_keeps_basis(before, @groups, @is_left, earlier, blocks, group, bit)
  proof ruling_out_keeps_basis(before, @groups, @is_left, @useful, blocks, group, bit)
  @useful = proof_only(@useful + [blocks])
  @is_left = proof_only(@is_left.with_item_at(group * group_size + bit, false))
  @missing -= 1
  true
}

fn mix(words: [u64], blocks: [Size]) -> u64 {
  proved require every block in blocks { block < words.size }
  claim never panics
  claim result == payload_of(words, blocks)

  var mixed: u64 = 0
  for block in blocks { mixed ^= words[block] }

  mixed
}

type Bit = Int where 0 <= it < group_size

fn has_bit(word: u64, bit: Bit) -> Bool { ((word >> bit) & 1) == 1 }

// Merges one ambiguity into all that were seen. That includes itself, which erases it.
fn rule_out(edit groups: [List<u64>], seen: [u64], group: Size, bit: Bit) {
  require seen.size == groups.size, group < groups.size
  proved require every words in groups { words.size == groups[group].size }
  claim every at in 0..groups.size {
    is_merge(groups[at], (old groups)[at], (old groups)[group], bit, seen[at])
  }

  ruled_out = blocks_with_bit(groups[group], bit)
  for at, bits in seen {
    invariant every later in at..groups.size { groups[later] == (old groups)[later] }

    if bits != 0 { invert(edit groups[at], ruled_out, bits) }
  }
}

fn blocks_with_bit(words: [u64], bit: Bit) -> List<Size> {
  claim every block in result { block < words.size }
  claim every block in 0..words.size { result.count_of(block) == Int(has_bit(words[block], bit)) }

  var blocks = List<Size>()
  for block, word in words {
    invariant every other in 0..words.size {
      blocks.count_of(other) == Int(other < block and has_bit(words[other], bit))
    }

    if has_bit(word, bit) { blocks.push(block) }
  }

  blocks
}

fn invert(edit words: [u64], blocks: [Size], bits: u64) {
  proved require every block in blocks { block < words.size }
  claim never panics
  claim every block in 0..words.size {
    words[block] == (old words)[block] ^ if blocks.count_of(block) % 2 == 1 { bits } else { 0 }
  }

  for at, block in blocks {
    invariant every other in 0..words.size {
      words[other]
        == (old words)[other] ^ if blocks[..at].count_of(other) % 2 == 1 { bits } else { 0 }
    }

    words[block] ^= bits
  }
}
