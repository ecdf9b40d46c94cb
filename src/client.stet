// The client's side of uploads and downloads.
import settings
import ./decoder { Decoder, Report }
import ./fountain { Source }
import ./session { Failure, Session }
import ./spout { Spout }
import ./verified { Verified }
import ./wire { Download, Rate, Upload }

// Returns none if the server already had the file.
pub fn upload(server: settings.Peer, name: Str, take source: Source, rate: Rate) -> Report? {
  manifest = source.manifest
  offer = Upload { name, length: u32(manifest.length), checksum: manifest.checksum }
  var spout = Spout.new(source, rate)
  session.run(server, :put(offer), (edit line) => send_until_stored(edit line, edit spout))
}

fn send_until_stored(edit line: Session, edit spout: Spout) -> Report? {
  // It reports a success only if that's the reply that the session gave it.
  claim if succeeds {
    last Session.receive returned some(:stored(_) | :already_stored)
  }

  var is_wanted = false
  loop {
    timeout = if is_wanted { spout.time_to_next(Clock.monotonic()) } else { forever }
    match line.receive(timeout) {
      // Waiting for an answer to the put could take many round trips.
      some(:welcome(_)) => is_wanted = true
      some(:progress(missing)) => is_wanted = missing > 0
      some(:expired | :stopped | :refused(_)) => is_wanted = false
      some(:stored(report)) => return report
      some(:already_stored) => return none
      some(:packet(_, _)) | none => {}
    }

    if is_wanted {
      for packet in spout.pour(Clock.monotonic()) { line.send(:packet(packet)) }
    }
  }
}

pub fn download(server: settings.Peer, name: Str, rate: Rate) -> (Verified, Report) {
  decoder = session.run(server, :get(Download { name, rate }), collect_packets)
  decoder.rebuild() else fail Failure.refused(:mismatch)
}

// Packets from before a restart of the server still count, unless the file has changed.
fn collect_packets(edit line: Session) -> Decoder {
  // Each packet, and the length and checksum that it's checked against, came through the session.
  claim before Decoder.add(decoder, packet) {
    last Session.receive returned some(:packet(manifest, sent))
      and sent == packet
      and manifest == decoder.manifest
  }

  claim if succeeds {
    last Session.receive returned some(:packet(manifest, _)) and manifest == result.manifest
  }

  var decoder = Decoder.new(Source.new([]).manifest)  // Until a packet says what the file is.
  loop {
    some(:packet(manifest, packet)) = line.receive() else continue
    if manifest != decoder.manifest { decoder = Decoder.new(manifest) }
    _ = decoder.add(packet)
    if decoder.missing() == 0 { return decoder }
  }
}
