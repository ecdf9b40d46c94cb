// Collects the packets of one file until they determine it, and then rebuilds and checks it.
part proofs/decoder

import ./fountain { BlockCount, Manifest, Packet }
import ./rank { Rank }
import ./solver { Equation }
import ./verified { Verified }

// How a transfer went. `extra` is how many more packets arrived than there are blocks, and
// `eliminated` is how many blocks peeling couldn't solve.
pub data Report { blocks: BlockCount, extra: u64, eliminated: BlockCount }

Report is Shown {
  fn text(self) -> Text {
    peeled = (@blocks - @eliminated).with_commas()
    solved = "{peeled} peeled, {@eliminated.with_commas()} by elimination"
    "{@blocks.with_noun("block", "blocks")} ({solved}), extra packets: {@extra}"
  }
}

// A report as its receiver prints it. The protocol doesn't tell the sender how many were kept.
pub data Summary { report: Report, kept: BlockCount }

Summary is Shown {
  fn text(self) -> Text {
    if @kept == 0 { "{@report}" } else { "{@report}, kept packets: {@kept.with_commas()}" }
  }
}

// Redundant packets aren't kept, so a decoder never holds more packets than the file has blocks.
pub type Decoder {
  pub readonly manifest: Manifest,
  rank: Rank,
  useful: List<Equation> = [],
  extra: u64 = 0,
  pub readonly kept: BlockCount = 0,  // The useful packets that came from earlier transfers.
  pub readonly earlier: ProofOnly<List<Equation>> = proof_only([]),  // All that came from those.
  pub readonly given: ProofOnly<List<Equation>> = proof_only([]),  // Every packet so far.
}
  // It keeps one packet for each step of progress, and so has one for each block at the end.
  claim @rank.block_count == @manifest.block_count()
  claim @useful.size + @rank.missing == @rank.block_count
  claim @kept <= @useful.size and @useful.size - @kept + @extra == @given.size - @earlier.size
  claim solver.mixes_of(@given) == @rank.received
  claim every equation in @useful { @given.has(equation) }
  claim solver.mixes_of(@useful) == @rank.useful
    and solver.are_well_formed(@useful, @rank.block_count)

// Which blocks each packet so far has mixed.
pub spec fn Decoder.received(self) -> List<List<Size>> { @rank.received }

pub fn Decoder.new(manifest: Manifest) -> Decoder {
  claim result.manifest == manifest and result.received().size == 0 and result.given.size == 0
  claim result.kept == 0 and result.earlier.size == 0

  Decoder { manifest, rank: Rank.new(manifest.block_count()) }
}

// How many more useful packets it takes to determine every block.
pub fn Decoder.missing(self) -> BlockCount {
  claim (result == 0) == rank.determine_file(@received(), @manifest.block_count())

  @rank.missing
}

// Returns true if the packet was useful.
pub fn Decoder.add(edit self, take packet: Packet) -> Bool {
  spec mixed = fountain.blocks_of(old packet.seed, old @manifest.block_count())
  claim @received() == old @received() + [mixed] and @manifest == old @manifest
  claim @given == old @given + [Equation { blocks: mixed, payload: old packet.payload }]
  claim @kept == old @kept and @earlier == old @earlier
  claim result == (@missing() < old @missing())

  // The count drops, by one, only for a packet that tells apart two files that no other did.
  claim @missing() == old @missing()
    or (@missing() == old @missing() - 1 and any difference: List<u64> {
      rank.is_unseen(difference, old @received()) and rank.payload_of(difference, mixed) != 0
    })

  // So a duplicate is never progress.
  claim if (old @received()).has(mixed) { @missing() == old @missing() }

  blocks = fountain.blocks_of(packet.seed, @rank.block_count)
  @given = proof_only(@given + [Equation { blocks, payload: packet.payload }])
  is_useful = @rank.add(blocks)
  if is_useful {
    @useful.push(Equation { blocks, payload: take packet.payload })
  } else {
    @extra += 1
  }

  is_useful
}

// Counts all the packets so far as kept from earlier transfers, so that none of them is extra.
pub fn Decoder.resume(edit self) {
  claim @manifest == old @manifest and @given == old @given and @missing() == old @missing()
  claim @earlier == @given and @kept == @manifest.block_count() - @missing()

  @earlier = proof_only(@given)
  @kept = @useful.size
  @extra = 0
}

// Returns none if the file that the packets describe doesn't match the manifest.
pub fn Decoder.rebuild(self) -> (Verified, Report)? {
  require @missing() == 0
  claim never panics
  claim terminates
  claim if result is some((file, report)) {
    file.manifest == @manifest
      and report.blocks == @manifest.block_count()
      and report.extra == (@given.size - @earlier.size) - (report.blocks - @kept)
  }

  // If the packets all came from the manifest's file, it's rebuilt, and passes the check.
  claim every contents: List<u8> {
    if @manifest.describes(contents) and solver.come_from(@given, contents) {
      result is some((file, _)) and file.contents == contents
    }
  }

  solution = solver.solve(@useful)
  report = Report { blocks: @rank.block_count, extra: @extra, eliminated: solution.eliminated }
  (try verified.verify(@manifest, take solution.padded), report)
}
