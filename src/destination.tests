// These tests are of the paths that `get --to` takes and refuses.
import io
import system
import server/scenarios { TestHost, host, main_host }
import ./pretend
import ./scenes { with_server }

with scenarios

// A machine with a folder `dir` and a plain file `f`, and nothing called `none`.
fn furnished_laptop() -> TestHost {
  laptop = host("laptop")
  for path in ["dir/f", "f"] { laptop.write_file(path, "keep") }

  laptop
}

fn count_changes(machine: TestHost) -> Int { machine.edit_disk(disk => disk.changes_tried) }

test "a download that has nowhere to go fails at once, and sends and changes nothing" {
  with_server(() => {
    pretend.listen()
    laptop = furnished_laptop()
    changes = count_changes(laptop)
    (to, problem) = each(
      ("none/o", "its parent folder doesn't exist"),
      ("dir", "it's a folder"),
      ("f/o", "its parent isn't a folder"),
    )

    process = laptop.start_command("get a --to {to} --server {main_host().address()}:9001")
    expect process.wait_for_exit(100ms) == 1
    expect process.stderr().contains(to) and process.stderr().contains(problem)
    expect pretend.hears_nothing() and count_changes(laptop) == changes
  })
}

test "whatever the path, a download begins exactly when it could be saved there" {
  with_server(() => {
    pretend.listen()
    laptop = furnished_laptop()
    changes = count_changes(laptop)
    to = each("", "dir/", "f/", "none/", "dir/../", "none/../", "dir/f/", "dir/none/")
      + each("dir", "f", "none", ".", "..")
      + each("", "/")

    process = laptop.start_command("get a --to {to} --server {main_host().address()}:9001")
    has_begun = not pretend.hears_nothing()
    expect count_changes(laptop) == changes
    expect has_begun or (process.exit_code() == 1 and process.stderr().contains(to))
    expect has_begun == laptop.run_function(() => can_save(to))
  })
}

fn can_save(path: Str) -> Bool {
  io.save(system.any_path(path), "roses") catch _ { return false }
  true
}

test "a download that's refused leaves the disk as it was" {
  with_server(() => {
    laptop = furnished_laptop()
    changes = count_changes(laptop)
    to = each("f", "new")
    result = laptop.run_command("get zz --to {to} --server {main_host().address()}:8090")
    expect result.exit_code == 1 and result.stderr.contains("there's no such file")
    expect laptop.read_file("f") == "keep" and laptop.read_file("new") is none
    expect count_changes(laptop) == changes
  })
}
