// Asks the built server about files on a real disk. It has too little memory to hold the largest.
import codec
import exec
import io
import net
import sha256
import tasks
import /src/wire { Request, Ticket }
import ./built { run_client, with_server }

fn line_for(contents: [u8]) -> Text { "{contents.size} {codec.hex(sha256.sha256(contents))}\n" }

fn info(name: Str, port: net.Port) -> Text {
  result = run_client("info {name}", port, timeout: 20s)
  if result.code() != 0 { panic("info {name} failed") }
  result.unchecked_output.utf8_lossy()
}

fn check_largest_file(port: net.Port) {
  io.save("files/largest", List.filled(16 << 20, u8(0)), durable: false)
  began = Clock.monotonic()
  line = info("largest", port)
  if Clock.monotonic() - began > 2s { panic("the largest file took too long") }
  if line != "16777216 080acf35a507ac9849cfcba47dc2ad83e01b75663a516279c8b9d243b719643e\n" {
    panic("the largest file was described wrong")
  }
}

fn check_refusals(port: net.Port) {
  io.save("files/too-large", List.filled((16 << 20) + 1, u8(0)), durable: false)
  io.make_folders("files/folder")
  _ = exec.output(exec.any_program("ln", ["-s", "largest", "files/link"]))
  _ = exec.output(exec.any_program("mkfifo", ["files/pipe"]))
  for name in ["too-large", "none", "folder", "link", "pipe"] {
    why = if name == "too-large" {
      "the file is larger than 16 MiB"
    } else {
      "there's no such file"
    }

    result = run_client("info {name}", port)
    (message, _) = result.error.cut('\n')  // A development build goes on with a trace.
    if result.code() != 1 or message != "error: {why}" or result.unchecked_output != "" {
      panic("{name} wasn't refused as it should be: {result.error.utf8_lossy()}")
    }
  }
}

fn check_overwritten_file(port: net.Port) {
  io.save("files/greeting", "hello", durable: false)
  for text in ["hello", "hellp", "hello"] {
    io.open_to_write("files/greeting").write_at(0, text)
    if info("greeting", port) != line_for(text) { panic("an answer was out of date") }
  }
}

fn check_file_that_keeps_being_replaced(port: net.Port) {
  versions = [List.filled(3 << 20, u8(1)), List.filled(2 << 20, u8(2))]
  lines = versions.map(contents => line_for(contents))
  io.save("files/film", versions[0], durable: false)
  tasks.cancel_when(
    () => for _ in 0..20 {
      if not lines.has(info("film", port)) { panic("two versions were mixed") }
    },
    () => while tasks.sleep(1ms) is :woke {
      io.save("files/film", versions[Random.below(2)], durable: false) catch _ { return }
    },
  )
}

// Asks new questions about the largest file, far faster than it can be read.
fn flood(port: net.Port) {
  :ok(socket) = Udp.connect("127.0.0.1", port) else panic("no socket")
  var number: u64 = 0
  while tasks.sleep(5ms) is :woke {
    for _ in 0..10 {
      number += 1
      _ = Udp.write(socket, Request.question("largest").encode(Ticket { number, seal: 0 }))
    }
  }
}

fn check_others_are_served(port: net.Port) {
  contents = List.filled(500_000, u8(7))
  io.save("mine", contents, durable: false)
  for step in ["put song --from mine", "get song --to copy"] {
    if run_client(step, port, timeout: 20s).code() != 0 { panic("{step} failed") }
  }

  if info("song", port) != line_for(contents) { panic("the upload was described wrong") }
}

fn main() {
  with_server("16M", (_, port) => {
    check_largest_file(port)
    check_refusals(port)
    check_overwritten_file(port)
    check_file_that_keeps_being_replaced(port)
    tasks.cancel_when(() => check_others_are_served(port), () => flood(port))
  })
}
