// The server's folder of files.
import io
import ./wire { Refusal }
import ./fountain

// This leaves room for the longer name that a file has while it's being saved.
const max_name_size = 200

// One name in the folder itself. Hidden names are left for saves that haven't finished.
pub type Name = Text where is_allowed(it)

fn is_allowed(name: Str) -> Bool {
  1 <= name.size <= max_name_size
    and name[0] != '.'
    and name.bytes.all(byte => byte >= ' ' and byte is not '/' | '\\' | 0x7f)
}

pub fn parse_name(text: Str) -> Name fails Refusal { Name.of(text) else fail :bad_name }

// Symbolic links aren't followed, since they could lead out of the folder.
pub fn read(folder: io.Folder, name: Name) -> List<u8> fails Refusal {
  folder.read(name, fountain.max_file_size) catch e {
    match e.reason {
      :missing | :is_folder | :link | :not_file => fail :not_found
      :too_large => fail :too_large
      else => fail log_failure(e)
    }
  }
}

fn log_failure(failure: io.Error) -> Refusal {
  Log.line("{failure}")
  :failed
}
