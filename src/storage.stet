// The server's folder of files.
import io
import sha256
import tasks
import ./wire { Refusal }
import ./fountain { FileSize, Manifest }
import ./verified { Verified }

// This leaves room for the longer name that a file has while it's being saved.
const max_name_size = 200

// Anyone may upload, so this much of the disk is left for the rest of the machine.
const reserved_space = 64 << 20

const chunk_size = 64 << 10

// One name in the folder itself. Hidden names are left for saves that haven't finished.
pub type Name = Text
  where is_allowed(it),
    "needs 1 to 200 bytes, with no leading dot, slash, backslash or control character"

fn is_allowed(name: Str) -> Bool {
  1 <= name.size <= max_name_size
    and name[0] != '.'
    and name.bytes.all(byte => byte >= ' ' and byte is not '/' | '\\' | 0x7f)
}

pub fn parse_name(text: Str) -> Name fails Refusal { Name.of(text) else fail :bad_name }

// Symbolic links aren't followed, since they could lead out of the folder.
pub fn read(folder: io.Folder, name: Name) -> List<u8> fails Refusal {
  folder.read(name, fountain.max_file_size) catch e { fail refusal_to_read(e) }
}

fn refusal_to_read(failure: io.Error) -> Refusal {
  match failure.reason {
    :missing | :is_folder | :link | :not_file => :not_found
    :too_large => :too_large
    else => log_failure(failure)
  }
}

// Refuses what `read` does. Returns none if the file changed meanwhile. It calls `pause` after each
// chunk, and holds only one, so that transfers keep their time and memory.
pub fn describe(folder: io.Folder, name: Name, pause: fn()) -> Manifest? fails Refusal {
  // If the reads all agree with some contents, it gives their length and checksum.
  claim never uses files except [files.read, pause]
  claim every contents: List<u8> {
    if succeeds and result is some(manifest) and io.holds(folder.name_of(name), contents) {
      manifest.describes(contents)
    }
  }

  {
    // A file's time doesn't show a write that's already under way, so it's also read twice.
    file = folder.open(name)
    (first, second) = file.fail_if_changed(() => (measure(file, pause), measure(file, pause)))
    if first == second { first } else { none }
  } catch e {
    if e.reason is :changed { none } else { fail refusal_to_read(e) }
  }
}

fn measure(file: io.File, pause: fn()) -> Manifest fails io.Error {
  claim every contents: List<u8> {
    if succeeds and io.holds(file.name, contents) { result.describes(contents) }
  }

  length = FileSize.of(file.size()) else fail file.error(:too_large)
  var hash = sha256.Sha256.new(), at = 0
  spec var seen: [u8] = []
  while at < length {
    invariant at == seen.size and at <= length and hash.has_input(seen)
    invariant every contents: List<u8> {
      if io.holds(file.name, contents) { contents.size == length and seen == contents[..at] }
    }

    chunk = file.read_exact(at, min(chunk_size, length - at)) else fail file.error(:changed)
    hash.add(chunk)
    spec seen = seen + chunk
    at += chunk.size
    pause()
  }

  Manifest { length, checksum: hash.digest() }
}

// A file with this length and checksum has been read under this name.
pub spec fn was_found(name: Str, length: Int, checksum: [u8; 32]) -> Bool {
  any io.Folder.read(_, path, _) returned contents {
    path == name and contents.size == length and sha256.sha256(contents) == checksum
  }
}

// Returns true if this very file is safely on the disk under the name, and false if the name is
// free.
pub fn holds(folder: io.Folder, name: Name, manifest: Manifest) -> Bool fails Refusal {
  claim if succeeds and result {
    was_found(name, manifest.length, manifest.checksum)
      and (any io.Folder.sync(_, path) returned _ { path == name })
      and (any io.Folder.sync(_, path) returned _ { path.is_empty() })
  }

  contents = folder.read(name, manifest.length) catch e {
    match e.reason {
      :missing => return false
      :is_folder | :link | :not_file | :too_large => fail :name_taken
      else => fail log_failure(e)
    }
  }

  if contents.size != manifest.length or sha256.sha256(contents) != manifest.checksum {
    fail :name_taken
  }

  // The save that made it may have been cut off before its name was durable.
  folder.sync(name) catch e { fail log_failure(e) }
  folder.sync() catch e { fail log_failure(e) }
  true
}

// Says whether that many more bytes would fit, once `freed` others had gone. A disk that doesn't
// say how much room it has is found to be full only by `save`.
pub fn has_room(folder: io.Folder, length: Size, freed: Int = 0) -> Bool {
  claim last Disk.free_space returned answer
    and result == if answer is :ok(free) { free + freed - length >= 64 << 20 } else { true }

  :ok(free) = Disk.free_space(folder.handle) else return true
  free + freed >= reserved_space + length
}

fn check_room(folder: io.Folder, length: Size) fails Refusal {
  if not has_room(folder, length) { fail :disk_full }
}

// Returns once the file is safely on the disk. It never replaces another.
pub fn save(folder: io.Folder, name: Name, file: Verified) fails Refusal {
  claim before io.Folder.save_new(_, path, contents, _, is_durable) {
    path == name and contents == file.contents and is_durable
  }

  claim if succeeds {
    io.Folder.save_new returned _ or holds(name: name, manifest: file.manifest) returned true
  }

  // Other uploads may have taken the room since this one began.
  claim before io.Folder.save_new(_, _, contents, _, _) {
    last check_room(_, length) returned _ and length == contents.size
  }

  claim never uses files except [files.read, io.Folder.save_new, io.Folder.sync, Disk.free_space]

  loop {
    check_room(folder, file.contents.size)
    failure = {
      folder.save_new(name, file.contents)
      return
    } catch e {
      e
    }

    match failure.reason {
      // Another upload of this name got there first, or is being saved now.
      :exists => if holds(folder, name, file.manifest) { return }
      :busy => {}
      else => fail log_failure(failure)
    }

    if tasks.sleep(50ms) is not :woke { fail :failed }
  }
}

fn log_failure(failure: io.Error) -> Refusal {
  Log.line("{failure}")
  if failure.reason is :full { :disk_full } else { :failed }
}
