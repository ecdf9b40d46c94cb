// The command line. README.md shows how to use it.
import cli
import codec
import io
import net
import serving
import settings
import sockets
import system
import tasks
import ./client
import ./destination
import ./fountain { Source }
import ./keep { ClientKeeper }
import ./partial
import ./server { Server }
import ./session
import ./storage { Name }
import ./verified { Verified }
import ./wire { Rate }

// Apart from partials, the only two functions that write a file both take a Verified.
claim never uses files except [
  files.read,
  io.Folder.open_or_create,
  io.Folder.sync,
  storage.save,
  save_download,
  io.Folder.open_to_write,
  io.File.write_at,
  io.File.resize,
  io.Folder.remove,
]

// Nothing but a partial is opened to be changed, or is removed.
claim before io.Folder.open_to_write(_, path, _, _, _) { partial.is_file_name(path) }
claim before io.Folder.remove(_, path, _) { partial.is_file_name(path) }

// Sends and receives files over lossy links, as an endless supply of mixed blocks.
type Command =
  | serve(ServeOptions)            // run the server
  | put(name: Name, PutOptions)    // upload a file
  | get(name: Name, GetOptions)    // download a file
  | info(name: Name, InfoOptions)  // print a file's length and SHA-256

Command is cli.Cli

data ServeOptions {
  listen: net.Address,      // the UDP address to listen on (port 0 picks a free one)
  root: cli.File,           // the folder of files, which is made if it's missing
  max_rate: Rate = 10_000,  // the most packets a second that one download gets
  partials: Size = 64,      // the most unfinished uploads to keep for resuming
}

const default_rate = 1000

data PutOptions {
  server: settings.Peer,      // the server's address
  from: cli.File,             // the file to send
  rate: Rate = default_rate,  // how many packets to send each second
}

data GetOptions {
  server: settings.Peer,      // the server's address
  to: cli.File,               // where to save the file
  rate: Rate = default_rate,  // how many packets to ask for each second
  keep: cli.File?,            // a folder for the packets of a download that's cut off, to resume it
}

data InfoOptions {
  server: settings.Peer,  // the server's address
}

fn serve(options: ServeOptions) -> u8 {
  system.private_file_modes()
  folder = io.Folder.open_or_create(options.root.path())
  _serving = serving.begin()
  socket = net.listen_udp(options.listen.host, options.listen.port)
  bound = Datagrams.local_address(socket)?.endpoint() else panic("a UDP socket has an address")
  Console.line("listening on {options.listen.line_with_port(bound.port)}")

  server = Server { socket, folder, max_rate: options.max_rate, max_partials: options.partials }
  was_told_to_stop = tasks.cancel_when(
    () => {
      server.run()
      tasks.is_canceled()
    },
    () => { _ = Signal.wait_for_term() },
  )

  if was_told_to_stop { 0 } else { io.report(1, "fountain: the socket failed") }
}

fn put(name: Name, options: PutOptions) {
  source = Source.new(io.read(options.from.path(), fountain.max_file_size))
  match client.upload(options.server, name, source, options.rate) {
    some(report) => Console.print("stored {name}: {report}")
    none => Console.print("the server already has {name}")
  }
}

fn get(name: Name, options: GetOptions) {
  // It opens no socket until it has looked at where the file is to go.
  claim before Udp.connect(_, _) { destination.check(path: options.to.path()) returned _ }

  to = options.to.path()
  destination.check(to, options.to.text())
  keeper = open_keeper(name, options)
  report = keeper.with_syncs(() => {
    (file, summary) = client.download(options.server, name, options.rate, keeper)
    save_download(to, file)
    keeper.finish(file.manifest, to)
    summary
  })

  if io.is_same_file(to, "/dev/stdout") {
    io.print_error("received {name}: {report}")  // Or it would become part of the file.
  } else {
    Console.print("received {name}: {report}")
  }
}

fn open_keeper(name: Name, options: GetOptions) -> ClientKeeper {
  folder = options.keep else return ClientKeeper.nowhere(name)
  keeper = ClientKeeper.open(name, folder.path(), folder.text())
  destination.check(options.to.path(), options.to.text())  // It may just have become a folder.
  keeper
}

fn save_download(path: Path, file: Verified) {
  claim before io.save(to, contents, is_durable) {
    to == path and contents == file.contents and is_durable
  }

  claim if succeeds { io.save returned _ }

  io.save(path, file.contents)
}

fn info(name: Name, options: InfoOptions) {
  manifest = session.ask(options.server, name)
  Console.print("{manifest.length} {codec.hex(manifest.checksum)}")
}

// Catches Ctrl-C, so that the client has time to tell the server to stop.
fn run_client<E>(work: fn() fails E) -> u8 {
  _ = sockets.until_signal([:int, :term], 5s, work)
  0
}

// The exit code is 2 for a bad command line, and 1 for any other failure.
fn main() -> u8 {
  match cli.read<Command>("fountain") {
    :serve(options) => serve(options)
    :put(name, options) => run_client(() => put(name, options))
    :get(name, options) => run_client(() => get(name, options))
    :info(name, options) => run_client(() => info(name, options))
  }
}
