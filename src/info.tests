// These tests run the `info` command. The server's side of it is in questions.tests.
import server/scenarios { CommandResult, run_command, start_command, wait, write_file }
import /test/samples { hello_line, song, survey, text_source }
import ./fountain { Source }
import ./pretend
import ./scenes { direct, with_server }
import ./wire { Reply, Ticket }

with scenarios

fn info(name: Str = survey) -> CommandResult { run_command("info {name} {direct}") }

test "info describes a file that was stored, and then the one that's written over it" {
  with_server(() => {
    name = each(survey, "a", "a".repeat(200))
    write_file("mine", "hello")
    expect run_command("put {name} --from mine {direct}").exit_code == 0
    expect info(name) == CommandResult { stdout: hello_line }

    write_file("files/{name}", "hellp")
    expect info(name) == CommandResult {
      stdout: "5 fdd7585e08c4e2afd71dcabdb4636c89d557a3f42db9e2040c8bbd1708aa4ce7\n",
    }
  })
}

test "info describes the smallest and the largest file" {
  with_server(() => {
    (size, line) = each(
      (0, "0 e3b0c44298fc1c149afbf4c8996fb92427ae41e4649b934ca495991b7852b855\n"),
      (16 << 20, "16777216 080acf35a507ac9849cfcba47dc2ad83e01b75663a516279c8b9d243b719643e\n"),
    )

    write_file("files/{survey}", List.filled(size, u8(0)))
    expect info() == CommandResult { stdout: line }
  })
}

test "info fails as get does" {
  with_server(() => {
    write_file("files/album/a", "x")
    write_file("files/large", List.filled((16 << 20) + 1, u8(0)))
    for (name, why) in [
      (survey, "there's no such file"),
      ("album", "there's no such file"),
      ("large", "the file is larger than 16 MiB"),
    ] {
      expect info(name) == run_command("get {name} --to copy {direct}")
      expect info(name).exit_code == 1 and info(name).stdout.is_empty()
      expect info(name).stderr == "error: {why}\n"
    }

    dotted = info(".{survey}")
    expect dotted.exit_code == 2 and dotted.stdout.is_empty()
    expect dotted.stderr.lines()[0]
      == run_command("get .{survey} --to copy {direct}").stderr.lines()[0]
  })
}

// Expects a question, and returns its made-up ticket.
fn next_question() -> Ticket {
  (ticket, :question(name)) = pretend.hear() else panic("no question")
  expect name == "a"
  ticket
}

test "info sends nothing but its question, and heeds only a reply that has all of its ticket" {
  with_server(() => {
    pretend.listen()
    process = start_command("info a --server 127.0.0.1:9001")
    ticket = next_question()
    forged: List<Reply> = [
      :answer(Source.new(song()).manifest),
      :refused(:not_found),
      :expired,
      :welcome(none),
    ]

    for other in [
      wire.no_ticket,
      Ticket { ..ticket, number: ticket.number ^ 1 },
      Ticket { ..ticket, seal: ticket.seal ^ 1 },
    ] {
      for reply in forged { pretend.say(reply, other) }

      expect next_question() == ticket
    }

    wait(300ms)  // Its repeats pile up, and any stop would come behind them.
    pretend.say(:answer(text_source("hello").manifest), ticket)
    expect process.wait_for_exit(10ms) == 0 and process.stdout() == hello_line
    while pretend.hear() is some(sent) { expect sent == (ticket, :question("a")) }
  })
}

test "each run of info has its own ticket" {
  with_server(() => {
    pretend.listen()
    halves = List.filled_by(3, _ => {
      process = start_command("info a --server 127.0.0.1:9001")
      ticket = next_question()
      process.signal(:kill)
      pretend.skip_waiting()
      [ticket.number, ticket.seal]
    })

    expect Set.of(halves.flat_map(pair => pair)).size == 6
  })
}
