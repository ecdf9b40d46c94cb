// The command line. README.md shows how to use it.
import cli
import io
import net
import serving
import system
import tasks
import ./server { Server }
import ./wire { Rate }

// Sends and receives files over lossy links, as an endless supply of mixed blocks.
type Command =
  | serve(ServeOptions)  // run the server

Command is cli.Cli

data ServeOptions {
  listen: net.Address,      // the UDP address to listen on
  root: cli.File,           // the folder of files, which is made if it's missing
  max_rate: Rate = 10_000,  // the most packets a second that one download gets
}

fn serve(options: ServeOptions) -> u8 {
  system.private_file_modes()
  folder = io.Folder.open_or_create(options.root.path())
  _serving = serving.begin()
  socket = net.listen_udp(options.listen.host, options.listen.port)
  server = Server { socket, folder, max_rate: options.max_rate }
  Console.line("listening on {options.listen}")
  was_told_to_stop = tasks.cancel_when(
    () => {
      server.run()
      tasks.is_canceled()
    },
    () => { _ = Signal.wait_for_term() },
  )

  if was_told_to_stop { 0 } else { io.report(1, "fountain: the socket failed") }
}

// The exit code is 2 for a bad command line, and 1 for any other failure.
fn main() -> u8 {
  match cli.read<Command>("fountain") {
    :serve(options) => serve(options)
  }
}
