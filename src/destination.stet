// Looks at where a download is to be saved, since it can take hours to get as far as saving it.
import io
import unix { FileInfo }

table Problem       | message: Literal {
  is_folder         | "it's a folder"
  ends_in_slash     | "a file's name can't end in a slash"
  parent_missing    | "its parent folder doesn't exist"
  parent_not_folder | "its parent isn't a folder"
}

pub type Unusable { path: Text, problem: Problem }

pub Unusable is Shown {
  fn text(self) -> LogLine { "can't save to {@path}: {@problem.message}" }
}

// A save to a path that passes can still fail, as it does on a full disk.
pub fn check(path: Path, as_typed: Str) {
  claim never uses files except [files.read]

  if find_problem(path) is some(problem) { fail Unusable { path: as_typed, problem } }
}

fn find_problem(path: Path) -> Problem? {
  if io.stat(path) is some(found) and found.kind is :folder { return :is_folder }

  // Unlike a stat of the parent, this is within limits that name only the path itself.
  match FileInfo.open_parent(path, :read) {
    :failed(:missing) => :parent_missing
    :failed(:not_folder) => :parent_not_folder
    // Other failures show nothing. The parent of /dev/fd/1 is denied, and yet a save works.
    :ok(_) | :failed(_) => if path.display().ends_with("/") { :ends_in_slash } else { none }
  }
}
