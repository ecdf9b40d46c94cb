import system { FakeDisk }
import /test/samples { film }

with Fs, Disk, FileInfo, FileControl = FakeDisk.new()

fn key_of(name: Str) -> Key { Key.new(:put, name, film().manifest) }

fn path_of(name: Str) -> Text { "k/{key_of(name).file_name()}" }

fn keep(folder: io.Folder, name: Str, seeds: [u64]) {
  var partial = Partial.new(key_of(name))
  for seed in seeds { _ = partial.add(folder, film().packet(seed)) }
}

fn load(folder: io.Folder, name: Str) -> Decoder {
  var partial = Partial.new(key_of(name))
  partial.load(folder, _ => {})
}

test "a partial is known by its exact name, and only to its own side" (key: Key) {
  name = key.file_name()
  others: List<Text> = ["a", "{name}0", "{name}00", name.upper_ascii(), name[1..]]
  for side in Side.all {
    expect keys_among(side, others + [name]) == [key].filter(_ => side == key.side)
  }
}

test "a changed byte costs one packet, and a cut costs those from there on" {
  folder = io.Folder.open_or_create("k")
  keep(folder, "a", [4, 0])
  good = copy Fs.files.get(path_of("a")) else panic("no partial")
  for at in 0..good.size {
    var changed = copy good
    changed[at] ^= 1
    for (damaged, left) in [(changed, 1), (copy good[..at], at / record_size)] {
      Fs.files[path_of("a")] = damaged
      expect load(folder, "a").kept == left

      keep(folder, "a", [6, 4, 0])
      expect load(folder, "a").rebuild() is some((_, report)) and report.extra == 0
    }
  }
}

test "zeros and another partial's records aren't taken for packets" {
  folder = io.Folder.open_or_create("k")
  keep(folder, "b", [4])
  other = folder.read(key_of("b").file_name())
  Fs.files[path_of("a")] = other + List.filled(record_size, u8(0))
  expect load(folder, "a").kept == 0
}

test "only its owner can read a partial" {
  folder = io.Folder.open_or_create("k")
  keep(folder, "a", [4])
  expect file_details.metadata_in(folder, key_of("a").file_name())?.mode == 0o600
}

test "a packet that can't be written is the only one lost" {
  folder = io.Folder.open_or_create("k")
  var partial = Partial.new(key_of("a"))
  Fs.free_bytes = record_size + 100
  expect partial.add(folder, film().packet(4)) == 1
  expect partial.add(folder, film().packet(0)) is none

  Fs.free_bytes = record_size
  expect partial.add(folder, film().packet(6)) == 2
  expect load(folder, "a").kept == 2
}

test "a partial that's dropped while it's open frees its room, and the next packet begins another" {
  folder = io.Folder.open_or_create("k")
  free = Fs.free_bytes
  var partial = Partial.new(key_of("a"))
  expect partial.add(folder, film().packet(4)) == 1

  drop(folder, key_of("a"))
  expect Fs.free_bytes == free and folder.list_names().is_empty()
  expect partial.add(folder, film().packet(0)) == 1
  expect load(folder, "a").kept == 1
}

test "another transfer's packet makes one redundant, until the partial is cut short or dropped" {
  folder = io.Folder.open_or_create("k")
  keep(folder, "a", [4])
  var late = Partial.new(key_of("a"))
  expect late.count_in(folder, film().packet(4), () => {}) == :redundant

  if each(true, false) { Fs.files[path_of("a")] = [] } else { drop(folder, key_of("a")) }
  expect late.count_in(folder, film().packet(4), () => {}) == :new
}

test "a link in a partial's place doesn't lead a change to another file" {
  folder = io.Folder.open_or_create("k")
  folder.save("diary", "dear")
  name = key_of("a").file_name()
  if each(true, false) {
    file_details.make_hard_link_in(folder, "diary", name)
  } else {
    file_details.make_symlink_below(folder, name, "diary")
  }

  keep(folder, "a", [4])
  drop(folder, key_of("a"))
  expect folder.read_text("diary") == "dear"
}
