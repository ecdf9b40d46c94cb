// The server's partials. This keeps their files in step with the catalog.
import io
import ./catalog { Catalog, Entry, Partials }
import ./decoder { Decoder }
import ./fountain { BlockCount, Manifest, Packet }
import ./partial { Key, Partial }
import ./storage { Name }
import ./verified { Verified }
import ./wire { Refusal }

// Lists the partials that an earlier run left, and drops those that are no longer to be kept.
pub fn recover(folder: io.Folder, limit: Size) -> Catalog {
  file_names = folder.list_names() catch e {
    Log.line("can't look for partials: {e}")
    return Catalog.new(limit, Map())
  }

  keys = partial.keys_among(:put, file_names)
  stored = stored_names(folder, file_names, keys)  // A crash may have come just after a save.
  var found = List<(Key, Entry)>()
  for key in keys {
    stat = plain_file(folder, key.file_name()) else continue
    entry = Entry { packets: stat.size / partial.record_size, last_useful: stat.modified.moment() }
    if stored.has(key.name_hash) or entry.has_expired(Clock.now()) {
      partial.drop(folder, key)
    } else {
      found.push((key, entry))
    }
  }

  found.sort_by(((_, entry)) => entry.worth())
  best = found.split_off(max(found.size - limit, 0))
  for (key, _) in found { partial.drop(folder, key) }

  Catalog.new(limit, Map.of_pairs(best))
}

// Returns the hashes of those of the keys' names that a file has.
fn stored_names(folder: io.Folder, file_names: [Text], keys: [Key]) -> Set<[u8; 32]> {
  wanted = Set.of(keys.map(key => key.name_hash))
  Set.of(file_names.filter_map(name => {
    hash = partial.hash_name(name)
    if wanted.has(hash) and plain_file(folder, name) is not none { hash } else { none }
  }))
}

// One that can't be looked at is passed over, since it mustn't keep the server from starting.
fn plain_file(folder: io.Folder, name: Str) -> io.Stat? {
  stat = try (folder.stat(name) catch _ { none })
  if stat.kind is :file { stat } else { none }
}

// Runs `work`, and meanwhile syncs the partials and drops those that expire.
pub fn with_upkeep(folder: io.Folder, work: fn()) {
  partial.with_syncs(folder, () => {
    drop_expired(folder)
    Partials.take_unsynced()
  }, work)
}

fn drop_expired(folder: io.Folder) {
  for key in Partials.expired(Clock.now()) { drop(folder, key) }
}

fn drop(folder: io.Folder, key: Key) {
  Partials.forget(key)
  partial.drop(folder, key)
}

// The owner may delete a partial at any time, and the catalog isn't told.
fn forget_deleted(folder: io.Folder) fails io.Error {
  as_cleanup(() => {
    for key in Partials.keys() {
      if folder.stat(key.file_name())?.kind is not some(:file) { Partials.forget(key) }
    }
  })
}

// However an upload's task ends, it stops using its partial.
unique type User { id: u64 } cleanup Partials.leave(id)

// Keeps the packets of one upload to the server.
pub type ServerKeeper { folder: read io.Folder, user: User, pub readonly partial: Partial }

pub fn ServerKeeper.new(folder: io.Folder, name: Name, manifest: Manifest) -> ServerKeeper {
  claim result.partial.key.manifest == manifest

  key = Key.new(:put, name, manifest)
  ServerKeeper { folder, user: User { id: Partials.join(key) }, partial: Partial.new(key) }
}

// A file that isn't in the catalog is one that couldn't be dropped, so it's left unread. The counts
// that `meanwhile` gets may be too high, so it gets none until the load has taken a second.
pub fn ServerKeeper.load(edit self, meanwhile: fn(BlockCount)) -> Decoder {
  claim result.manifest == @partial.key.manifest and @partial.key == old @partial.key

  drop_expired(@folder)
  if Partials.has(@partial.key) {
    began = Clock.monotonic()
    @partial.load(@folder, missing => {
      if Clock.monotonic() - began >= 1s { meanwhile(missing) }
    })
  } else {
    Decoder.new(@partial.key.manifest)
  }
}

// Takes a packet that was useful to the upload.
pub fn ServerKeeper.add(edit self, packet: Packet, meanwhile: fn()) {
  // It's written only if the disk was just found to have room, beyond its last 64 MiB.
  claim before io.File.write_at(_, _, bytes) {
    last storage.has_room(_, length, freed) returned true and length == bytes.size and freed == 0
  }

  if @partial.count_in(@folder, packet, meanwhile) is :redundant { return }
  if Partials.lacks_room_for(@user.id) {
    forget_deleted(@folder) catch _ { return }  // That costs this packet, and no other partial.
  }

  if not storage.has_room(@folder, partial.record_size) { return }
  match Partials.admit(@user.id, Clock.now()) {
    :refused => return
    :replacing(other) => partial.drop(@folder, other)
    :granted => {}
  }

  if @partial.add(@folder, packet) is some(packets) {
    Partials.note(@partial.key, Entry { packets, last_useful: Clock.now() })
  }
}

// A client tries only once more after a mismatch, so a power loss mustn't bring the partial back.
pub fn ServerKeeper.drop_spoiled(self) {
  drop(@folder, @partial.key)
  partial.sync(@folder, [@partial.key])
}

// Drops every partial of the name, now that a file has it.
pub fn ServerKeeper.close_name(self) {
  for key in Partials.close_name(@partial.key.name_hash) { drop(@folder, key) }
}

// ## Room for the file itself

// Fails unless the file would fit without the partials. Idle ones make way for it now, and those in
// use only when it's saved, since by then they may not have to.
pub fn ServerKeeper.make_room(self) fails Refusal {
  while not storage.has_room(@folder, @partial.key.manifest.length) {
    if not @would_fit() { fail :disk_full }
    drop(@folder, Partials.first_idle() else return)
  }
}

// Saves the file, and drops as many partials as that takes.
pub fn ServerKeeper.save(self, name: Name, file: Verified) fails Refusal {
  claim never fails Refusal.mismatch

  loop {
    storage.save(@folder, name, file) catch :disk_full {
      if not @would_fit() { fail :disk_full }
      drop(@folder, Partials.next_for_room(@partial.key) else fail :disk_full)
      continue
    }

    return @close_name()
  }
}

fn ServerKeeper.would_fit(self) -> Bool {
  taken = Partials.keys().sum(key => partial.room_taken(@folder, key))
  storage.has_room(@folder, @partial.key.manifest.length, freed: taken)
}
