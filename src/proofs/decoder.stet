// The whole way from a sender's file to a receiver's. Nothing calls this, but it's proved.
part of decoder

// Whichever packets of a file arrive, in any order and with any repeats, it's rebuilt exactly once
// none is missing.
pub fn round_trip(contents: List<u8>, seeds: [u64]) -> Bool {
  require contents.size <= fountain.max_file_size
  claim never panics
  claim result

  source = fountain.Source.new(contents)
  var decoder = Decoder.new(source.manifest)
  for at, seed in seeds {
    invariant decoder.manifest == source.manifest and decoder.given.size == at
    invariant solver.come_from(decoder.given, contents)

    _ = decoder.add(source.packet(seed))
  }

  decoder.missing() > 0 or (decoder.rebuild() is some((file, _)) and file.contents == contents)
}
