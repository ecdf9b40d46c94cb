// The fountain code: how a file is cut into blocks, and which of them a seed mixes into a packet.
// Both ends have to agree on every detail, so a change here is a change to PROTOCOL.md.
import sha256

pub const block_size = 1024
pub const max_blocks = 16_384
pub const max_file_size = max_blocks * block_size

pub type BlockCount = Int where 0 <= it <= max_blocks
pub type FileSize = Int where 0 <= it <= max_file_size
pub type Block = List<u8> where it.size == block_size

// What a receiver has to know about a file, to rebuild it and to check it.
pub data Manifest { length: FileSize, checksum: [u8; 32] }

// The payload is the exclusive-or of the blocks that the seed chooses.
pub data Packet { seed: u64, payload: Block }

pub fn Manifest.block_count(self) -> BlockCount { @length.ceil_div(block_size) }

pub spec fn Manifest.describes(self, contents: [u8]) -> Bool {
  contents.size == @length and sha256.sha256(contents) == @checksum
}

// One byte of the exclusive-or of these blocks of a file, which has zeros past its end.
pub spec fn mixed_byte(contents: [u8], blocks: [Size], at: Int) -> u8 {
  last = blocks.last() else return 0
  mixed_byte(contents, blocks[..blocks.size - 1], at)
    ^ (contents.get(last * block_size + at) else 0)
}

pub spec fn is_mix(payload: [u8], contents: [u8], blocks: [Size]) -> Bool {
  payload.size == block_size
    and every at, byte in payload { byte == mixed_byte(contents, blocks, at) }
}

// ## Choosing blocks

// SplitMix64, which takes only a few lines in any language that a client might be written in.
type Dice { state: u64 }

fn Dice.roll(edit self, sides: Int) -> Int {
  require sides > 0
  claim 0 <= result < sides

  @state +%= 0x9e37_79b9_7f4a_7c15
  var bits = @state
  bits = (bits ^ (bits >> 30)) *% 0xbf58_476d_1ce4_e5b9
  bits = (bits ^ (bits >> 27)) *% 0x94d0_49bb_1331_11eb
  Int((bits ^ (bits >> 31)) % u64(sides))
}

const max_picks = 128

// Mostly this is the ideal soliton distribution, in which n has the chance 1/(n(n-1)). Single
// blocks are added to give peeling somewhere to start, and wide packets so that no block is left
// out for long.
fn Dice.roll_pick_count(edit self) -> Int {
  match @roll(32) {
    0 => 1
    1 | 2 => max_picks
    else => min(1 + 65_536 / (1 + @roll(65_536)), max_picks)
  }
}

// Returns the blocks that a seed mixes. One that's picked twice is only used once.
pub fn blocks_of(seed: u64, block_count: BlockCount) -> List<Size> {
  claim every block in result { block < block_count }
  claim result.all_distinct(block => block)

  var dice = Dice { state: seed }, blocks = List<Size>()
  for _ in 0..min(dice.roll_pick_count(), block_count) {
    blocks.push_unique(dice.roll(block_count))
  }

  blocks
}

// ## Making packets

// A file that's ready to be sent. Its last block is filled up with zeros.
pub type Source { pub readonly manifest: Manifest, padded: List<u8> }
  claim @padded.size == @manifest.block_count() * block_size
  claim every at in @manifest.length..@padded.size { @padded[at] == 0 }
  claim @manifest.describes(@padded[..@manifest.length])

pub spec fn Source.contents(self) -> [u8] { @padded[..@manifest.length] }

pub fn Source.new(take contents: List<u8>) -> Source {
  require contents.size <= max_file_size
  claim result.contents() == old contents and result.manifest.describes(old contents)

  manifest = Manifest { length: contents.size, checksum: sha256.sha256(contents) }
  contents.grow_to(manifest.block_count() * block_size, 0)
  Source { manifest, padded: contents }
}

pub fn Source.packet(self, seed: u64) -> Packet {
  claim result.seed == seed
  claim is_mix(result.payload, @contents(), blocks_of(seed, @manifest.block_count()))

  var payload = List.filled(block_size, u8(0))
  for block in blocks_of(seed, @manifest.block_count()) {
    xor_into(edit payload, @padded[block * block_size..(block + 1) * block_size])
  }

  Packet { seed, payload }
}

pub simd fn xor_into(edit target: [u8], other: [u8]) {
  require target.size == other.size
  claim every at in 0..target.size { target[at] == (old target)[at] ^ other[at] }

  for at in 0..target.size { target[at] ^= other[at] }
}
