// A *partial* is a hidden file that keeps the useful packets of an unfinished transfer.
//
// Its name says which file they're of. It holds a *record* for each packet: the seed, the payload
// and a CRC-32. Records are all one size, so damage costs only those that it touches.
import codec
import crc
import file_details
import io
import sha256
import tasks
import ./decoder { Decoder }
import ./fountain { BlockCount, FileSize, Manifest, Packet }
import ./rank { Rank }

// ## Names

// A client may keep its partials in a server's folder, and neither takes the other's for its own.
pub type Side = put | get

pub data Key { side: Side, name_hash: [u8; 32], manifest: Manifest }

pub fn Key.new(side: Side, name: Str, manifest: Manifest) -> Key {
  Key { side, name_hash: hash_name(name), manifest }
}

// A name itself would be too long, and some disks don't tell its capitals from small letters.
pub fn hash_name(name: Str) -> [u8; 32] { sha256.sha256(name) }

// It's directly inside its folder, and hidden, so it's never a name that a client may use.
pub spec fn is_file_name(path: [u8]) -> Bool {
  path.starts_with(".partial-") and every byte in path { byte is not '/' | '\\' | 0 }
}

pub fn Key.file_name(self) -> Text {
  claim is_file_name(result)

  fields = concat([@name_hash, u32(@manifest.length).be_bytes(), @manifest.checksum])
  ".partial-{@side.name}-{codec.hex(fields)}"
}

fn parse_key(side: Side, file_name: Str) -> Key? {
  claim if result is some(key) { key.side == side and key.file_name() == file_name }

  fields = try codec.from_hex(try file_name.strip_prefix(".partial-{side.name}-"))
  if fields.size != 68 { return none }

  var name_hash = [u8(0); 32], checksum = [u8(0); 32]
  name_hash.copy_from(fields[..32])
  checksum.copy_from(fields[36..])
  length = try FileSize.of(try fields.be32(32))
  key = Key { side, name_hash, manifest: Manifest { length, checksum } }
  if key.file_name() == file_name { key } else { none }
}

// Picks out one side's partials from the names in a folder.
pub fn keys_among(side: Side, file_names: [Text]) -> List<Key> {
  file_names.filter_map(file_name => parse_key(side, file_name))
}

// ## Records

pub const record_size = 8 + fountain.block_size + 4

// The CRC covers the key too, since after a power loss a file may show what another one held.
fn Key.crc_of(self, body: [u8]) -> u32 {
  crc.crc32(crc.crc32(crc.crc32(u32(@manifest.length), @name_hash), @manifest.checksum), body)
}

fn encode(key: Key, packet: Packet) -> List<u8> {
  var record = concat([packet.seed.be_bytes(), packet.payload])
  record.put_be32(key.crc_of(record))
  record
}

fn decode(key: Key, record: [u8]) -> Packet? {
  require record.size == record_size
  claim never panics

  body = record[..record_size - 4]
  if record.be32(body.size) != key.crc_of(body) { return none }
  Packet { seed: try body.be64(0), payload: copy body[8..] }
}

// ## One transfer's use of a partial

// What a transfer knows of a partial's file. It's only ever reset as a whole.
type Seen {
  records: Size = 0,    // How many it has read or written.
  joint: Rank? = none,  // The rank of those, once another transfer has written any.
}

// Adds the packet to the joint rank, if there is one. Returns false if that shows it's redundant.
fn Seen.add_to_rank(edit self, packet: Packet) -> Bool {
  edit joint = @joint else return true
  joint.add(fountain.blocks_of(packet.seed, joint.block_count))
}

// A file with fewer records than were seen has been cut short, so it may hold other ones now.
fn Seen.forget_if_cut(edit self, records: Size) {
  if records < @records { self = Seen {} }
}

pub type Partial {
  pub readonly key: Key,
  file: io.File? = none,
  seen: Seen = Seen {},
  has_complained: Bool = false,
}

pub fn Partial.new(key: Key) -> Partial { Partial { key } }

// Returns a decoder that has all the packets that can be read, unless the task is canceled first.
// That can take seconds, so it keeps calling `meanwhile` with how many are missing so far.
pub fn Partial.load(edit self, folder: io.Folder, meanwhile: fn(BlockCount)) -> Decoder {
  claim result.manifest == @key.manifest and @key == old @key

  // None of these packets will count as extra.
  claim result.earlier == result.given

  var decoder = Decoder.new(@key.manifest)
  packets = @read(folder, () => meanwhile(decoder.missing()))
  for packet in take packets {
    if not tasks.yield_now() { break }
    meanwhile(decoder.missing())
    _ = decoder.add(packet)
  }

  decoder.resume()
  decoder
}

fn Partial.read(edit self, folder: io.Folder, meanwhile: fn()) -> List<Packet> {
  var packets = List<Packet>()
  {
    file = folder.open(@key.file_name())
    while tasks.yield_now() and read_record(file, @seen.records) is some(record) {
      @seen.records += 1
      if decode(@key, record) is some(packet) { packets.push(packet) }
      meanwhile()
    }
  } catch e {
    if e.reason is not :missing { Log.line("can't read a partial: {e}") }
  }

  packets
}

pub type Verdict = new | redundant

// Counts a packet that was useful to this transfer among the partial's, ahead of writing it. It's
// redundant if what others have written since makes it so. Finding out can take as long as a load,
// and if that fails or is canceled, the packet is taken to be new.
pub fn Partial.count_in(edit self, folder: io.Folder, packet: Packet, meanwhile: fn()) -> Verdict {
  is_up_to_date = @catch_up(folder, meanwhile) catch _ { false }
  if not is_up_to_date or @seen.add_to_rank(packet) { :new } else { :redundant }
}

// Reads what other transfers have written. Returns false if the task is canceled first.
fn Partial.catch_up(edit self, folder: io.Folder, meanwhile: fn()) -> Bool fails io.Error {
  loop {
    @start_over_if_dropped()
    file = open_once(edit @file, folder, @key, create: false)
    records = count_records(file)
    @seen.forget_if_cut(records)
    if records == @seen.records { return true }

    // Until now it had no need of a rank, so that begins from the first record.
    if @seen.joint is none {
      @seen = Seen { joint: Rank.new(@key.manifest.block_count()) }
    }

    record = read_record(file, @seen.records) else return false
    @seen.records += 1
    if decode(@key, record) is some(packet) { _ = @seen.add_to_rank(packet) }
    if not tasks.yield_now() { return false }
    meanwhile()
  }
}

// Writes a useful packet at once, so that it outlasts the process. Returns how many the partial now
// has, or none if it couldn't be written. It never waits.
pub fn Partial.add(edit self, folder: io.Folder, packet: Packet) -> Size? {
  @append(folder, encode(@key, packet)) catch e {
    if not replace(edit @has_complained, true) { Log.line("can't keep a packet: {e}") }
    return none
  }
}

fn Partial.append(edit self, folder: io.Folder, record: [u8]) -> Size fails io.Error {
  @start_over_if_dropped()
  file = open_once(edit @file, folder, @key, create: true)
  records = count_records(file)
  @seen.forget_if_cut(records)
  file.write_at(records * record_size, record)  // A record that was cut short is written over.
  if @seen.records == records { @seen.records += 1 }
  records + 1
}

// What's known of a file that has been dropped doesn't hold for the next one.
fn Partial.start_over_if_dropped(edit self) fails io.Error {
  if @file is some(file) and file_details.metadata_of(file).links == 0 { self = Partial.new(@key) }
}

// Returns the file in `slot`, and first opens it to be written if there's none.
fn open_once(edit slot: io.File?, folder: io.Folder, key: Key, create: Bool) -> edit io.File
    fails io.Error {
  if slot is none {
    slot = folder.open_to_write(key.file_name(), create, mode: 0o600, durable: false)
  }

  slot else panic("it was just opened")
}

// Only whole ones count.
fn count_records(file: io.File) -> Size fails io.Error { size_if_unshared(file) / record_size }

fn read_record(file: io.File, index: Size) -> List<u8>? fails io.Error {
  file.read_exact(index * record_size, record_size)
}

// A change to a file that has a second name would be a change to that other file too.
fn size_if_unshared(file: io.File) -> Size fails io.Error {
  details = file_details.metadata_of(file)
  if details.links > 1 { fail file.error(:denied) }
  details.size
}

// ## Dropping and syncing

// A disk gives out whole blocks, but may not have done so yet for what was just written.
pub fn room_taken(folder: io.Folder, key: Key) -> Int {
  claim never uses files except [files.read]

  details = (file_details.metadata_in(folder, key.file_name()) catch _ { none }) else return 0
  max(details.size, details.blocks * 512)
}

// A power loss may undo this, until the folder is synced.
pub fn drop(folder: io.Folder, key: Key) {
  name = key.file_name()
  as_cleanup(() => {
    if folder.stat(name) is some(found) and found.kind is :file {
      // Its room would stay taken while another task had it open. It's removed in any case.
      empty(folder.open_to_write(name, create: false)) catch _ {}
      folder.remove(name, durable: false)
    }
  }) catch e {
    Log.line("can't drop a partial: {e}")
  }
}

fn empty(file: io.File) {
  if size_if_unshared(file) > 0 { file.resize(0) }
}

// Syncing the empty name syncs the folder's own list of files.
const folder_itself = ""

// Makes these partials outlast a power loss, along with which ones the folder has.
pub fn sync(folder: io.Folder, keys: [Key]) {
  if keys.is_empty() { return }
  names = keys.map(key => key.file_name()) + [folder_itself]
  _ = as_cleanup(() => tasks.map(names, name => {
    folder.sync(name) catch e {
      if e.reason is not :missing { Log.line("can't sync a partial: {e}") }
    }
  }))
}

// This leaves the disk 2 seconds for each round, if no packet is to be at risk for more than 5.
const sync_interval = 1s

// Runs `work`, and syncs the partials that `changed` names every second meanwhile, and at the end.
// That's done in another task, so no packet waits for the disk.
pub fn with_syncs<T: Owned, E>(
  folder: io.Folder,
  changed: concurrent fn() -> List<Key>,
  work: fn() -> T fails E,
) -> T fails E {
  answer = tasks.cancel_when(work, () => {
    while tasks.sleep(sync_interval) is :woke { sync(folder, changed()) }
  }) catch e {
    sync(folder, as_cleanup(changed))
    fail e
  }

  sync(folder, as_cleanup(changed))
  answer
}
