// The client's partials, in the folder that --keep names.
import io
import system { FsError }
import unix { FileInfo }
import ./decoder { Decoder }
import ./fountain { Manifest, Packet }
import ./partial { Key, Partial }

// Keeps the packets of the client's downloads of one name. Without a folder, it keeps nothing.
pub type ClientKeeper { name: Text, folder: io.Folder? }

pub fn ClientKeeper.nowhere(name: Str) -> ClientKeeper { ClientKeeper { name, folder: none } }

pub type Unusable { path: Text, reason: FsError }

pub Unusable is Shown {
  fn text(self) -> LogLine {
    "can't keep packets in {io.Error { path: @path, reason: @reason }}"
  }
}

// Makes the folder if it's missing. One that passes may still fail later, as on a full disk.
pub fn ClientKeeper.open(name: Str, path: Path, as_typed: Str) -> ClientKeeper {
  folder = io.Folder.open_or_create(path) catch e {
    fail Unusable { path: as_typed, reason: e.reason }
  }

  for access in unix.Access.all {
    if FileInfo.check_access(path, access) is :failed(reason) {
      fail Unusable { path: as_typed, reason }
    }
  }

  ClientKeeper { name, folder }
}

fn ClientKeeper.key_of(self, manifest: Manifest) -> Key { Key.new(:get, @name, manifest) }

fn ClientKeeper.keys(self) -> List<Key> {
  folder = @folder else return []
  file_names = folder.list_names() catch _ { return [] }  // That costs only packets.
  name_hash = partial.hash_name(@name)
  partial.keys_among(:get, file_names).filter(key => key.name_hash == name_hash)
}

// Returns the partial for this version of the file, and drops those of any other.
pub fn ClientKeeper.choose(self, manifest: Manifest) -> Partial {
  claim result.key.manifest == manifest

  for key in @keys() {
    if key.manifest != manifest { @drop(key.manifest) }
  }

  Partial.new(@key_of(manifest))
}

pub fn ClientKeeper.load(self, edit partial: Partial) -> Decoder {
  claim result.manifest == partial.key.manifest and partial.key == old partial.key

  if @folder is some(folder) {
    partial.load(folder, _ => {})
  } else {
    Decoder.new(partial.key.manifest)
  }
}

pub fn ClientKeeper.add(self, edit partial: Partial, packet: Packet) {
  if @folder is some(folder) and partial.count_in(folder, packet, () => {}) is :new {
    _ = partial.add(folder, packet)
  }
}

pub fn ClientKeeper.drop(self, manifest: Manifest) {
  folder = @folder else return
  partial.drop(folder, @key_of(manifest))
  partial.sync(folder, [@key_of(manifest)])
}

// Drops the partial of a file that has been saved, unless it was saved over that very partial.
pub fn ClientKeeper.finish(self, manifest: Manifest, saved_to: Path) {
  folder = @folder else return
  is_replaced = (folder.stat(@key_of(manifest).file_name()) is some(own)
      and io.stat(saved_to) is some(saved)
      and own.is_same_file(saved)) catch _ {
    false
  }

  if not is_replaced { @drop(manifest) }
}

pub fn ClientKeeper.with_syncs<T: Owned, E>(self, work: fn() -> T fails E) -> T fails E {
  if @folder is some(folder) { partial.with_syncs(folder, () => @keys(), work) } else { work() }
}
