// Files, packets and requests that the tests and the scripts share.
import random
import /src/fountain { Manifest, Packet, Source }
import /src/wire { Download, Rate, Request, Upload }

// Each length always gives the same bytes.
pub fn file_of(length: Size) -> List<u8> {
  var rng = random.new(length)
  rng.bytes(length)
}

pub fn text_source(text: Str) -> Source { Source.new(copy text.bytes) }

// It has 30 blocks.
pub fn song() -> List<u8> { file_of(30_000) }

// Seed 4 chooses its block 0, seed 0 block 1, and seed 6 block 2. Seed 2 chooses blocks 0 and 1,
// seed 5 blocks 1 and 2, seed 3 blocks 0 and 2, and seed 1 all three.
pub fn film() -> Source { Source.new(file_of(3000)) }

// A name of the length that people really use.
pub const survey = "survey-2027-01-06-north-ridge-camera-04-morning.raw"

// What `info` prints for a file that holds "hello".
pub const hello_line = "5 2cf24dba5fb0a30e26e83b2ac5b9e29e1b161e5c1fa7425e73043362938b9824\n"

// Finds a packet that mixes just these blocks.
pub fn packet_of(source: Source, blocks: [Size]) -> Packet {
  var seed: u64 = 0
  while fountain.blocks_of(seed, source.manifest.block_count()).sorted() != blocks { seed += 1 }

  source.packet(seed)
}

pub fn spoiled(take packet: Packet) -> Packet {
  packet.payload[0] ^= 1
  packet
}

pub fn get_request(name: Str, rate: Rate = 1) -> Request { :get(Download { name, rate }) }

pub fn put_request(name: Str, manifest: Manifest) -> Request { :put(Upload.new(name, manifest)) }
