// The client's partials, in the folder that --keep names.
import io
import system { FsError }
import unix { FileInfo }
import ./decoder { Decoder }
import ./fountain { Manifest, Packet }
import ./partial { Key, Partial }

// Where the downloads of one name are kept. Without a folder, nothing is.
pub type Keep { name: Text, folder: io.Folder? }

pub fn Keep.nowhere(name: Str) -> Keep { Keep { name, folder: none } }

pub type Unusable { path: Text, reason: FsError }

pub Unusable is Shown {
  fn text(self) -> LogLine {
    "can't keep packets in {io.Error { path: @path, reason: @reason }}"
  }
}

// Makes the folder if it's missing. One that passes may still fail later, as on a full disk.
pub fn Keep.open(name: Str, path: Path, as_typed: Str) -> Keep {
  folder = io.Folder.open_or_create(path) catch e {
    fail Unusable { path: as_typed, reason: e.reason }
  }

  for access in unix.Access.all {
    if FileInfo.check_access(path, access) is :failed(reason) {
      fail Unusable { path: as_typed, reason }
    }
  }

  Keep { name, folder }
}

fn Keep.key_of(self, manifest: Manifest) -> Key { Key.new(:get, @name, manifest) }

fn Keep.keys(self) -> List<Key> {
  folder = @folder else return []
  file_names = folder.list_names() catch _ { return [] }  // That costs only packets.
  name_hash = partial.hash_name(@name)
  partial.keys_among(:get, file_names).filter(key => key.name_hash == name_hash)
}

// Returns the partial for this version of the file, and drops those of any other.
pub fn Keep.choose(self, manifest: Manifest) -> Partial {
  claim result.key.manifest == manifest

  for key in @keys() {
    if key.manifest != manifest { @drop(key.manifest) }
  }

  Partial.new(@key_of(manifest))
}

pub fn Keep.load(self, edit kept: Partial) -> Decoder {
  claim result.manifest == kept.key.manifest and kept.key == old kept.key

  if @folder is some(folder) {
    kept.load(folder, _ => {})
  } else {
    Decoder.new(kept.key.manifest)
  }
}

pub fn Keep.add(self, edit kept: Partial, packet: Packet) {
  if @folder is some(folder) and kept.count_in(folder, packet, () => {}) is :new {
    _ = kept.add(folder, packet)
  }
}

pub fn Keep.drop(self, manifest: Manifest) {
  folder = @folder else return
  partial.drop(folder, @key_of(manifest))
  partial.sync(folder, [@key_of(manifest)])
}

// Drops the partial of a file that has been saved, unless it was saved over that very partial.
pub fn Keep.finish(self, manifest: Manifest, saved_to: Path) {
  folder = @folder else return
  is_replaced = (folder.stat(@key_of(manifest).file_name()) is some(kept)
      and io.stat(saved_to) is some(saved)
      and kept.is_same_file(saved)) catch _ {
    false
  }

  if not is_replaced { @drop(manifest) }
}

pub fn Keep.with_syncs<T: Owned, E>(self, work: fn() -> T fails E) -> T fails E {
  if @folder is some(folder) { partial.with_syncs(folder, () => @keys(), work) } else { work() }
}
