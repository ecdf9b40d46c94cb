import /test/samples { file_of, text_source }
import ./fountain { Source }
import ./model { Model }

// Adds the packets with seeds from 0 up, until there are enough.
fn decoder_for(manifest: Manifest, make_packet: fn(u64) -> Packet) -> Decoder {
  var decoder = Decoder.new(manifest), seed: u64 = 0
  while decoder.missing() > 0 {
    _ = decoder.add(make_packet(seed))
    seed += 1
  }

  decoder
}

test "a file of any length is rebuilt" {
  contents = file_of(each(0, 1, 1023, 1024, 1025, 2048, 70_000, 300_001))
  source = Source.new(contents)
  (file, report) =
    decoder_for(source.manifest, seed => source.packet(seed)).rebuild() else panic("no match")
  expect file.contents == contents and report.blocks == contents.size.ceil_div(1024)
}

test "in any order and with any repeats, it finishes when the model does" (seeds: List<u8>) {
  contents = file_of(5000)
  source = Source.new(contents)
  var decoder = Decoder.new(source.manifest), model = Model.new(), received = 0
  for seed in seeds + List.filled_by(100, seed => u8(seed)) {
    _ = decoder.add(source.packet(seed))
    _ = model.add(fountain.blocks_of(seed, 5))
    received += 1
    expect decoder.missing() == 5 - model.rank()
    if model.rank() == 5 { break }
  }

  (file, report) = decoder.rebuild() else panic("no match")
  expect file.contents == contents and report.extra == received - 5
}

test "only packets that came since it resumed are extra" {
  source = Source.new(file_of(3000))
  var decoder = Decoder.new(source.manifest)
  for seed in [2, 2, 5] { _ = decoder.add(source.packet(u64(seed))) }

  decoder.resume()
  expect not decoder.add(source.packet(3))
  expect decoder.add(source.packet(1))
  expect decoder.kept == 2 and decoder.rebuild() is some((_, Report { extra: 1, .. }))
}

test "a file with a wrong byte isn't released" {
  source = Source.new(file_of(5000))
  at = each(0, 1023)
  decoder = decoder_for(source.manifest, seed => {
    var packet = source.packet(seed)
    if seed == 0 { packet.payload[at] ^= 1 }
    packet
  })

  expect decoder.rebuild() is none
}

test "a file isn't released under a wrong length, even if the rest is zeros" {
  source = Source.new(concat([file_of(100), [0, 0]]))
  manifest = Manifest { ..source.manifest, length: each(100, 101, 103) }
  expect decoder_for(manifest, seed => source.packet(seed)).rebuild() is none
}

test "a file isn't released if only its start matches the manifest" {
  source = text_source("abcdef")
  manifest = text_source("abc").manifest
  expect decoder_for(manifest, seed => source.packet(seed)).rebuild() is none
}

expect "{Report { blocks: 2000, extra: 2, eliminated: 3 }}"
  == "2,000 blocks (1,997 peeled, 3 by elimination), extra packets: 2"

const report_of_three = Report { blocks: 3, extra: 1, eliminated: 0 }

expect "{Summary { report: report_of_three, kept: 0 }}" == "{report_of_three}"

expect "{Summary { report: report_of_three, kept: 2600 }}"
  == "{report_of_three}, kept packets: 2,600"
