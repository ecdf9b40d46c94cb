import codec
import random
import /test/samples { text_source }

// These answers come from running the Python in PROTOCOL.md.
test "seeds choose the blocks that the protocol says" {
  expect blocks_of(0, 1000).sorted() == [444, 679, 747]
  expect blocks_of(1, 1000).size == 119
  expect blocks_of(3, 1000).sorted() == [647, 729]
  expect blocks_of(6, 1000) == [833]
  expect blocks_of(u64.max_value(), 1000) == [969]
  expect List.filled_by(1000, seed => blocks_of(u64(seed), max_blocks).sum()).sum() == 109_851_800
}

test "a seed chooses at least one block, and none twice" (seed: u64, block_count: BlockCount) {
  blocks = blocks_of(seed, block_count)
  expect blocks.is_empty() == (block_count == 0)
  expect Set.of(blocks).size == blocks.size
}

test "a payload is the exclusive-or of its blocks, with zeros past the file's end" {
  var rng = random.new(1)
  length = each(0, 1, 1023, 1024, 1025, 5000)
  contents = rng.bytes(length)
  source = Source.new(contents)
  for seed in 0..10 {
    var expected = List.filled(1024, u8(0))
    blocks = blocks_of(u64(seed), source.manifest.block_count())
    for at, byte in contents {
      if blocks.has(at / 1024) { expected[at % 1024] ^= byte }
    }

    expect source.packet(u64(seed)).payload == expected
  }
}

test "a manifest has the file's length and its SHA-256" {
  manifest = text_source("abc").manifest
  expect manifest.length == 3 and manifest.block_count() == 1
  expect codec.hex(manifest.checksum).starts_with("ba7816bf8f01cfea414140de5dae2223")
}
