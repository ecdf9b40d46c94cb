// The server's side of a download.
import io
import ./fountain { Source }
import ./link { Link }
import ./partial
import ./spout { Spout }
import ./storage
import ./wire { Download, Rate, Reply }

// Sends packets until the client says stop, and returns the transfer's last reply. The file is read
// once, so every packet is of the same version.
pub fn run(edit link: Link, folder: io.Folder, download: Download, max_rate: Rate) -> Reply {
  // It reads only the file that was asked for, and only once.
  claim before io.Folder.read(_, path, _) { path == download.name }
  claim io.Folder.read.calls.size <= 1

  // A partial is never served.
  claim before io.Folder.read(_, path, _) { not partial.is_file_name(path) }
  claim never uses files except [io.Folder.read]

  // It sends nothing once it has received a stop, and only a stop makes it return.
  claim before Link.send(_, _) {
    Link.receive called and not Link.receive returned some(:stop)
  }

  // It sends only when no request is waiting, so a stop is never stuck behind others.
  claim before Link.send(_, _) { last Link.receive returned none }

  claim if succeeds { result is :stopped and Link.receive returned some(:stop) }

  contents = storage.read(folder, storage.parse_name(download.name))
  var spout = Spout.new(Source.new(contents), min(download.rate, max_rate))
  loop {
    match link.receive(spout.time_to_next(Clock.monotonic())) {
      some(:stop) => return :stopped
      some(_) => {}
      none => {
        for packet in spout.pour(Clock.monotonic()) { link.send(:packet(spout.manifest(), packet)) }
      }
    }
  }
}
