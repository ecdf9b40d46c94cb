// The server's side of an upload.
import cores
import io
import sha256
import tasks
import ./decoder { Decoder, Report, Summary }
import ./fountain { FileSize, Manifest }
import ./link { Abandoned, Link }
import ./partial
import ./resume { ServerKeeper }
import ./storage { Name }
import ./wire { Refusal, Reply, Upload }

// On a bad link few puts get their answer, so packets are answered too: every 16th, and any that
// comes this long after the last that was. So the fewer get through, the more of them are answered.
const packets_per_answer = 16
const answer_gap = 50ms

// A link that drops large datagrams still passes puts, so its client never falls silent.
const max_time_without_packet = 2m

spec fn two_minutes_passed() -> Bool {
  any Clock.monotonic() returned first {
    any Clock.monotonic() returned later { later - first >= 2m }
  }
}

// Collects packets until they determine the file, and returns the transfer's last reply.
pub fn run(edit link: Link, folder: io.Folder, upload: Upload) -> Reply {
  // What's saved has the name, length and checksum that the client declared.
  claim before storage.save(_, name, file) {
    name == upload.name
      and file.contents.size == upload.length
      and sha256.sha256(file.contents) == upload.checksum
  }

  // An upload is confirmed only after it has been saved.
  claim if succeeds and result is :stored(_) { storage.save returned _ }

  // It's already stored only if the file of that name has that length and checksum.
  claim if succeeds and result is :already_stored {
    any storage.holds(_, name, held) returned is_held {
      is_held
        and name == upload.name
        and held.length == upload.length
        and held.checksum == upload.checksum
    }
  }

  // The decoder gets each packet that's received, and no others but those that were kept. It only
  // waits while some are missing.
  claim before Decoder.add(_, packet) {
    (last Link.receive returned some(:packet(sent)) and sent == packet)
      or (last partial.Partial.read returned earlier and earlier.has(packet))
  }

  claim before Link.receive(_, _) { last Decoder.missing returned count and count > 0 }
  claim after Link.receive(_, _) returned some(:packet(sent)) { Decoder.add(packet: sent) called }
  claim before Decoder.rebuild(decoder) { decoder.missing() == 0 }

  // Each count that it sends is a decoder's latest, and it has only one decoder. So no count is
  // lower than the true one, or higher than an earlier one.
  claim before Link.send(_, reply) {
    if reply is :progress(count) { last Decoder.missing returned missing and count == missing }
  }

  claim Decoder.new.calls.size <= 1

  // However it ends, each packet that it received was either redundant or passed on to be kept.
  claim after Link.receive(_, _) returned some(:packet(sent)) {
    Decoder.add(packet: sent) returned false or ServerKeeper.add(packet: sent) called
  }

  // A mismatch drops the partial.
  claim if fails Refusal.mismatch { ServerKeeper.drop_spoiled called }

  // It's refused for lack of packets only if some are missing and none is waiting to be read, and
  // only once 2 minutes have passed since it began, and since each packet that it received.
  claim if fails Refusal.no_packets {
    last Decoder.missing returned count
      and count > 0
      and last Link.has_packet_waiting returned false
      and two_minutes_passed()
      and after Link.receive(_, _) returned some(:packet(_)) { two_minutes_passed() }
  }

  var waiting_since = Clock.monotonic()
  name = storage.parse_name(upload.name)
  length = FileSize.of(upload.length) else fail Refusal.too_large
  manifest = Manifest { length, checksum: upload.checksum }

  // From here on, it hears if the name is stored.
  var keeper = ServerKeeper.new(folder, name, manifest)
  if storage.holds(folder, name, manifest) {
    keeper.close_name()
    return :already_stored
  }

  keeper.make_room()
  var decoder = keeper.load(missing => link.send_if_behind(:progress(missing))), received = 0
  link.send(:progress(decoder.missing()))
  while decoder.missing() > 0 {
    invariant Clock.monotonic returned waiting_since
    invariant after Link.receive(_, _) returned some(:packet(_)) {
      Clock.monotonic returned waiting_since
    }

    time_left = max_time_without_packet - (Clock.monotonic() - waiting_since)
    if time_left <= 0s and not link.has_packet_waiting() { fail Refusal.no_packets }

    match link.receive(time_left) {
      some(:packet(packet)) => {
        waiting_since = Clock.monotonic()
        if decoder.add(packet) {
          keeper.add(packet, () => link.send_if_behind(:progress(decoder.missing())))
        }

        received += 1
        gap = if received % packets_per_answer == 0 { 0s } else { answer_gap }
        if decoder.missing() > 0 { link.send_spaced(:progress(decoder.missing()), gap) }
      }
      some(:put(_)) => link.send(:progress(decoder.missing()))
      some(:stop) => return :stopped
      some(:hello(_) | :get(_) | :question(_)) | none => {}
    }
  }

  report = tasks.cancel_when(() => release(decoder, keeper, name), () => reassure(link))
  Log.line("stored {name}: {Summary { report, kept: decoder.kept }}")
  :stored(report)
}

fn release(decoder: Decoder, keeper: ServerKeeper, name: Name) -> Report {
  claim never fails Refusal.no_packets

  rebuilt = cores.compute(() => decoder.rebuild()) else fail Abandoned {}
  (file, report) = rebuilt else {
    keeper.drop_spoiled()
    fail Refusal.mismatch
  }

  keeper.save(name, file)
  report
}

// Keeps telling the client that it has sent enough, so that it waits for a slow rebuild or save.
fn reassure(link: Link) {
  loop {
    link.send(:progress(0))
    if tasks.sleep(250ms) is not :woke { return }
  }
}
