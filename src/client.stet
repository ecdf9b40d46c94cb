// The client's side of uploads and downloads.
import settings
import ./decoder { Decoder, Report, Summary }
import ./feed { Feed }
import ./fountain { Manifest, Packet, Source }
import ./keep { ClientKeeper }
import ./partial { Partial }
import ./session { Failure, Session }
import ./spout { Spout }
import ./verified { Verified }
import ./wire { Download, Rate, Upload }

// Returns none if the server already had the file.
pub fn upload(server: settings.Peer, name: Str, take source: Source, rate: Rate) -> Report? {
  offer = Upload.new(name, source.manifest)
  var spout = Spout.new(source, rate)

  // A packet that the server kept from an earlier upload may be to blame, and is gone now.
  try_upload(server, offer, edit spout) catch :refused(:mismatch) {
    try_upload(server, offer, edit spout)
  }
}

fn try_upload(server: settings.Peer, offer: Upload, edit spout: Spout) -> Report? {
  session.run(server, :put(offer), (edit line) => send_until_stored(edit line, edit spout))
}

fn send_until_stored(edit line: Session, edit spout: Spout) -> Report? {
  // It reports a success only if that's the reply that the session gave it.
  claim if succeeds {
    last Session.receive returned some(:stored(_) | :already_stored)
  }

  loop {
    while not line.has_ticket() { _ = line.receive() }

    var feed = Feed.new(line.last_look())
    while line.has_ticket() {
      feed.send_due(line, edit spout)
      match line.receive(feed.time_to_next(spout, Clock.monotonic())) {
        some(:stored(report)) => return report
        some(:already_stored) => return none
        some(reply) => feed.note_reply(reply, spout, Clock.monotonic())
        none => {}
      }
    }
  }
}

pub fn download(
  server: settings.Peer,
  name: Str,
  rate: Rate,
  keeper: ClientKeeper,
) -> (Verified, Summary) {
  var may_resume = true
  loop {
    decoder = session.run(server, :get(Download { name, rate }), (edit line) => {
      collect_packets(edit line, keeper, may_resume)
    })

    if decoder.rebuild() is some((file, report)) {
      return (file, Summary { report, kept: decoder.kept })
    }

    // If a kept packet may be to blame, it tries again with none, even if they can't be dropped.
    keeper.drop(decoder.manifest)
    if decoder.kept == 0 { fail Failure.refused(:mismatch) }
    may_resume = false
  }
}

// Packets from before a restart of the server still count, unless the file has changed.
fn collect_packets(edit line: Session, keeper: ClientKeeper, may_resume: Bool) -> Decoder {
  // Each packet was kept or came through the session, as the length and checksum always did.
  claim before Decoder.add(decoder, packet) {
    last Session.receive returned some(:packet(manifest, sent))
      and manifest == decoder.manifest
      and (sent == packet or (last Partial.read returned earlier and earlier.has(packet)))
  }

  claim if succeeds {
    last Session.receive returned some(:packet(manifest, _)) and manifest == result.manifest
  }

  var arrival = next_packet(edit line)
  loop {
    invariant last Session.receive returned some(:packet(manifest, packet))
      and arrival == Arrival { manifest, packet }

    var partial = keeper.choose(arrival.manifest)
    var decoder = if may_resume { keeper.load(edit partial) } else { Decoder.new(arrival.manifest) }
    while arrival.manifest == decoder.manifest {
      invariant last Session.receive returned some(:packet(manifest, packet))
        and arrival == Arrival { manifest, packet }

      if decoder.add(arrival.packet) { keeper.add(edit partial, arrival.packet) }
      if decoder.missing() == 0 { return decoder }
      arrival = next_packet(edit line)
    }
  }
}

data Arrival { manifest: Manifest, packet: Packet }

fn next_packet(edit line: Session) -> Arrival {
  loop {
    if line.receive() is some(:packet(manifest, packet)) { return Arrival { manifest, packet } }
  }
}
