// Why a Rank's count is right: its ambiguities are always a basis of the differences between files
// that its packets can't see.
part of rank

// ## What holds between packets

spec fn has_shape(groups: [List<u64>], block_count: Int) -> Bool {
  block_count <= fountain.max_blocks
    and block_count <= groups.size * group_size < block_count + group_size
    and every words in groups { words.size == block_count }
}

// An ambiguity that's left includes the block of its own number, and no other does.
spec fn keep_own_blocks(groups: [List<u64>], is_left: [Bool]) -> Bool {
  every group, words in groups {
    every block, word in words {
      if is_left.get(block) == true and block <= fountain.max_blocks {
        word == own_bit(block, group)
      }
    }
  }
}

spec fn lacks_bit(words: [u64], bit: Bit) -> Bool {
  every word in words { not has_bit(word, bit) }
}

spec fn others_are_erased(groups: [List<u64>], is_left: [Bool]) -> Bool {
  every group, words in groups {
    every bit in 0..group_size {
      if is_left.get(group * group_size + bit) != true { lacks_bit(words, bit) }
    }
  }
}

spec fn is_zero_where(difference: [u64], is_left: [Bool]) -> Bool {
  every block, word in difference {
    if is_left.get(block) == true { word == 0 }
  }
}

// Knowing the blocks of the ambiguities that are left would determine all the others.
spec fn only_these_are_left(is_left: [Bool], packets: [List<Size>]) -> Bool {
  every difference: List<u64> {
    if difference.size == is_left.size
        and is_unseen(difference, packets)
        and is_zero_where(difference, is_left) {
      every word in difference { word == 0 }
    }
  }
}

spec fn is_basis(groups: [List<u64>], is_left: [Bool], packets: [List<Size>]) -> Bool {
  has_shape(groups, is_left.size)
    and (every words in groups { is_unseen(words, packets) })
    and keep_own_blocks(groups, is_left)
    and others_are_erased(groups, is_left)
    and only_these_are_left(is_left, packets)
}

proof fn basis_decides(groups: [List<u64>], is_left: [Bool], packets: [List<Size>]) {
  require is_basis(groups, is_left, packets)
  claim (is_left.count(left => left) == 0) == determine_file(packets, is_left.size)

  if is_left.find(true) is some(block) {
    witness = groups[block / group_size]

    // The group of an ambiguity that's left is a difference that isn't zero, and that no packet
    // sees.
    prove is_unseen(witness, packets) and witness[block] != 0
  }
}

// ## Payloads

spec fn if_bit(word: u64, bit: Bit, bits: u64) -> u64 {
  if has_bit(word, bit) { bits } else { 0 }
}

// `after` is `before`, with `bits` inverted in each block where `source` has the bit.
spec fn is_merge(after: [u64], before: [u64], source: [u64], bit: Bit, bits: u64) -> Bool {
  after.size == before.size and source.size == before.size and every block in 0..after.size {
    after[block] == before[block] ^ if_bit(source[block], bit, bits)
  }
}

proof fn xor_has_bit(a: u64, b: u64, bit: Bit) {
  claim has_bit(a ^ b, bit) == (has_bit(a, bit) != has_bit(b, bit)) by bits
}

proof fn merge_is_linear(a: u64, b: u64, source_a: u64, source_b: u64, bit: Bit, bits: u64) {
  claim (a ^ if_bit(source_a, bit, bits)) ^ (b ^ if_bit(source_b, bit, bits))
    == (a ^ b) ^ if_bit(source_a ^ source_b, bit, bits) by bits
}

proof fn own_bit_has_bit(block: Size, group: Int, bit: Bit) {
  claim has_bit(own_bit(block, group), bit) == (block == group * group_size + bit)
}

proof fn payload_is_linear(
  after: [u64],
  before: [u64],
  source: [u64],
  bit: Bit,
  bits: u64,
  blocks: [Size],
) {
  require is_merge(after, before, source, bit, bits)
  claim payload_of(after, blocks)
    == payload_of(before, blocks) ^ if_bit(payload_of(source, blocks), bit, bits)

  if blocks.last() is some(last) {
    rest = blocks[..blocks.size - 1]
    payload_is_linear(after, before, source, bit, bits, rest)
    before_word = before.get(last) else 0
    source_word = source.get(last) else 0
    prove (after.get(last) else 0) == before_word ^ if_bit(source_word, bit, bits)
    merge_is_linear(
      payload_of(before, rest),
      before_word,
      payload_of(source, rest),
      source_word,
      bit,
      bits,
    )
  }
}

proof fn payload_lacks_bit(words: [u64], bit: Bit, blocks: [Size]) {
  require lacks_bit(words, bit)
  claim not has_bit(payload_of(words, blocks), bit)

  if blocks.last() is some(last) {
    rest = blocks[..blocks.size - 1]
    payload_lacks_bit(words, bit, rest)
    xor_has_bit(payload_of(words, rest), words.get(last) else 0, bit)
  }
}

proof fn payload_of_zeros(words: [u64], blocks: [Size]) {
  require every word in words { word == 0 }
  claim payload_of(words, blocks) == 0
}

// ## The steps

proof fn merge_is_unseen(
  after: [u64],
  before: [u64],
  source: [u64],
  bit: Bit,
  bits: u64,
  packets: [List<Size>],
) {
  require is_merge(after, before, source, bit, bits)
  require is_unseen(before, packets), is_unseen(source, packets)
  claim is_unseen(after, packets)

  prove every blocks in packets { payload_of(after, blocks) == 0 } by {
    payload_is_linear(after, before, source, bit, bits, blocks)
  }
}

// Merging the ambiguity into a difference clears the difference's word at the ambiguity's own
// block. What's left has to be zero, and then the new packet shows that the word was zero too.
proof fn one_fewer_is_left(
  difference: List<u64>,
  source: [u64],
  bit: Bit,
  own_block: Size,
  is_left: [Bool],
  packets: [List<Size>],
  blocks: List<Size>,
) {
  require own_block < is_left.size <= fountain.max_blocks
  require difference.size == is_left.size, source.size == is_left.size
  require only_these_are_left(is_left, packets), is_unseen(source, packets)
  require every block, word in source {
    if is_left[block] { has_bit(word, bit) == (block == own_block) }
  }

  require has_bit(payload_of(source, blocks), bit)
  require is_unseen(difference, packets + [blocks])
  require is_zero_where(difference, is_left.with_item_at(own_block, false))
  claim every word in difference { word == 0 }

  bits = difference[own_block]
  merged =
    range_list(0, is_left.size).map(block => difference[block] ^ if_bit(source[block], bit, bits))

  merge_is_unseen(merged, difference, source, bit, bits, packets)
  prove is_zero_where(merged, is_left)
  payload_of_zeros(merged, blocks)
  payload_is_linear(merged, difference, source, bit, bits, blocks)

  // So the merge changed nothing, and the difference itself is zero.
  prove bits == 0
}

proof fn merge_lacks_bit(
  after: [u64],
  before: [u64],
  source: [u64],
  bit: Bit,
  bits: u64,
  other: Bit,
) {
  require is_merge(after, before, source, bit, bits)
  require (lacks_bit(before, other) and not has_bit(bits, other))
    or (before == source and other == bit and has_bit(bits, bit))
  claim lacks_bit(after, other)
}

proof fn ruling_out_keeps_basis(
  before: [List<u64>],
  after: [List<u64>],
  is_left: [Bool],
  packets: [List<Size>],
  blocks: List<Size>,
  group: Size,
  bit: Bit,
) {
  require is_basis(before, is_left, packets), group < before.size, after.size == before.size
  require has_bit(payload_of(before[group], blocks), bit)
  require every at in 0..after.size {
    is_merge(after[at], before[at], before[group], bit, payload_of(before[at], blocks))
  }

  claim is_left.get(group * group_size + bit) == true
  claim is_basis(after, is_left.with_item_at(group * group_size + bit, false), packets + [blocks])

  source = before[group]
  own_block = group * group_size + bit
  if lacks_bit(source, bit) { payload_lacks_bit(source, bit, blocks) }
  still_left = is_left.with_item_at(own_block, false)

  prove every block, word in source {
    if is_left[block] { has_bit(word, bit) == (block == own_block) }
  } by {
    own_bit_has_bit(block, group, bit)
  }

  prove keep_own_blocks(after, still_left)

  prove every at in 0..after.size { is_unseen(after[at], packets + [blocks]) } by {
    bits = payload_of(before[at], blocks)
    merge_is_unseen(after[at], before[at], source, bit, bits, packets)
    payload_is_linear(after[at], before[at], source, bit, bits, blocks)
    prove payload_of(after[at], blocks) == 0
  }

  prove every at in 0..after.size {
    every other in 0..group_size {
      if still_left.get(at * group_size + other) != true { lacks_bit(after[at], other) }
    }
  } by {
    merge_lacks_bit(after[at], before[at], source, bit, payload_of(before[at], blocks), other)
  }

  prove every difference: List<u64> {
    if difference.size == still_left.size
        and is_unseen(difference, packets + [blocks])
        and is_zero_where(difference, still_left) {
      every word in difference { word == 0 }
    }
  } by {
    one_fewer_is_left(difference, source, bit, own_block, is_left, packets, blocks)
  }
}
