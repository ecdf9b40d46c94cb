// Resumes twelve of the largest downloads at once on one core, so that each is busy for longer than
// it would wait for the server. After `stet build`, run it in an empty folder, with the path of
// tmp/main in PROGRAM. It needs `taskset`.
import exec
import io
import random
import tasks
import /src/fountain { Source }
import /src/partial { Key, Partial }
import /test/built { with_server }

fn main() {
  program = Env.get("PROGRAM") else panic("PROGRAM isn't set")
  io.make_folders("files")
  folder = io.Folder.open_or_create("kept")
  for at in 0..12 {
    var rng = random.new(at)
    io.save("files/m{at}", rng.bytes(16 << 20), durable: false)
    source = Source.new(io.read("files/m{at}"))
    var partial = Partial.new(Key.new(:get, "m{at}", source.manifest))
    for seed in 0..15_400 { _ = partial.add(folder, source.packet(u64(seed))) }
  }

  with_server("1000MB", (_, port) => {
    tasks.each_index(12, at => {
      get = "get m{at} --to o{at} --keep kept --server 127.0.0.1:{port}"
      arguments = "-c 0 {program} {get}".words().map(word => Text(word))
      result = exec.run(exec.any_program("taskset", arguments), timeout: 300s)
      if result.code() != 0 { panic("{get} failed: {result.error.utf8_lossy()}") }
      if not result.unchecked_output.contains("kept packets: 15,") { panic("{get} didn't resume") }
      if io.read("o{at}") != io.read("files/m{at}") { panic("m{at} was received wrong") }
    })
  })
}
