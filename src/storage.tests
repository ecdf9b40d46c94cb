import file_details
import system { FakeDisk }
import /test/samples { file_of }
import ./fountain { Source }

with Fs, Disk, FileInfo, FileControl = FakeDisk.new()

// There are six pauses in describing it.
fn three_chunks() -> List<u8> { file_of(3 * chunk_size) }

fn folder_with(contents: [u8]) -> io.Folder {
  folder = io.Folder.open_or_create("k")
  folder.save("a", contents)
  folder
}

test "a file of any length gets the length and checksum that its download has" {
  contents = file_of(each(0, 1, chunk_size - 1, chunk_size, chunk_size + 1, 3 * chunk_size))
  expect describe(folder_with(contents), "a", () => {}) == Source.new(contents).manifest
}

test "what can't be downloaded is refused for the same reason" {
  folder = folder_with("roses")
  io.make_folders("k/folder")
  file_details.make_symlink("a", "k/link")
  file_details.make_symlink("none", "k/dangling")
  file_details.make_pipe("k/pipe", 0o600)
  folder.save("large", List.filled(fountain.max_file_size + 1, u8(0)))
  Fs.denied = ["k/a"]

  cases: List<(Name, Refusal)> = [
    ("none", :not_found),
    ("folder", :not_found),
    ("link", :not_found),
    ("dangling", :not_found),
    ("pipe", :not_found),
    ("large", :too_large),
    ("a", :failed),
  ]

  for (name, refusal) in cases {
    expect read(folder, name) fails e and e == refusal
    expect describe(folder, name, () => {}) fails e and e == refusal
  }
}

// Describes that file, and makes the change in one of the pauses.
fn describe_during(turn: Int, change: fn() fails io.Error) -> Manifest? {
  var pauses = 0
  describe(folder_with(three_chunks()), "a", () => {
    if pauses == turn {
      change() catch e { panic("can't change it: {e}") }
    }

    pauses += 1
  })
}

test "a file that's overwritten meanwhile is never described as part old and part new" {
  other = file_of(each(0, chunk_size, 3 * chunk_size, 4 * chunk_size)).reversed()
  keeps_time = each(true, false)
  described = describe_during(each(0..6), () => {
    was = io.open("k/a").stat().modified
    _ = tasks.sleep(1s)
    Fs.write_file("k/a", other)
    if keeps_time { file_details.set_times("k/a", was, was) }
  })

  expect described is none or (keeps_time and described == Source.new(three_chunks()).manifest)
}

test "a file that's replaced or removed meanwhile is described as it was" {
  is_removed = each(true, false)
  described = describe_during(each(0..6), () => {
    if is_removed { io.remove("k/a") } else { io.save("k/a", "roses") }
  })

  expect described == Source.new(three_chunks()).manifest
}
