// These tests run `put` and `get` from end to end, against the real server or a pretend one.
import server/scenarios {
  CommandResult, HostProcess, becomes_true, checkpoint, host, kill, main_host, read_file_bytes,
  run_command, start, start_command, wait, write_file,
}
import /test/samples { file_of, packet_of, song, text_source }
import ./pretend
import ./scenes { direct, relayed, server_arguments, with_relay, with_server }
import ./wire { Nonce, Refusal, Reply }

with scenarios

test "a file goes up and comes down again, over a link that loses most datagrams" {
  with_relay(loss: each(0.0, 0.5, 0.9), () => {
    sent = run_command("put tune --from mine {relayed}")
    expect sent.exit_code == 0 and sent.stdout.starts_with("stored tune: 30 blocks (")
    expect read_file_bytes("files/tune") == song()

    received = run_command("get tune --to copy {relayed}")
    expect received.exit_code == 0 and received.stdout.starts_with("received tune: 30 blocks (")
    expect read_file_bytes("copy") == song()
  })
}

test "an empty file goes up and comes down again" {
  with_server(() => {
    expect run_command("put nothing --from empty {direct}").exit_code == 0
    expect run_command("get nothing --to copy {direct}").exit_code == 0
    expect read_file_bytes("copy") == []
  })
}

test "the client says what the server answered" {
  with_server(() => {
    expect run_command("put song --from mine {direct}")
      == CommandResult { stdout: "the server already has song\n" }

    taken = run_command("put song --from empty {direct}")
    expect taken.exit_code == 1 and taken.stderr.contains("a different file has that name")

    missing = run_command("get poem --to copy {direct}")
    expect missing.exit_code == 1 and missing.stderr.contains("there's no such file")
    expect read_file_bytes("copy") is none

    expect run_command("get ../secret --to copy {direct}").exit_code == 2
    expect run_command("get song --to copy --rate 0 {direct}").exit_code == 2
  })
}

test "an upload ends after 2 minutes on a link that drops large datagrams, and says why" {
  with_relay(max_size: 599, () => {
    write_file("mine", file_of(100_000))
    since = checkpoint()
    process = start_command("put film --from mine --rate 20 {relayed}")
    expect process.wait_for_exit(121s) == 1 and checkpoint().at - since.at >= 120_000
    expect process.stderr()
      .contains("no packet has reached the server for 2 minutes; the link may drop large datagrams")
    expect process.stdout().is_empty() and read_file_bytes("files/film") is none
  })
}

test "a download ends after 30 seconds on a link that drops large datagrams" {
  with_relay(max_size: 599, () => {
    expect start_command("get song --to copy --rate 20 {relayed}").wait_for_exit(31s) == 1
  })
}

test "a transfer that takes longer than 30 seconds isn't given up" {
  with_server(() => {
    write_file("files/film", file_of(50_000))
    work = each("put copy --from files/film", "get film --to files/copy")
    since = checkpoint()
    expect run_command("{work} --rate 1 {direct}").exit_code == 0
    expect read_file_bytes("files/copy") == file_of(50_000) and checkpoint().at - since.at > 45_000
  })
}

test "more clients than the server takes at once all get their turn" {
  with_server(() => {
    clients = List.filled_by(20, i => {
      work = if i % 2 == 0 { "put tune-{i} --from mine" } else { "get song --to files/tune-{i}" }
      start_command("{work} --rate 100 {direct}")
    })

    for i, process in clients {
      expect process.wait_for_exit(10s) == 0 and read_file_bytes("files/tune-{i}") == song()
    }
  })
}

// Starts a slow transfer on another machine, and kills the server partway through it.
fn start_and_kill_server(command: Str) -> HostProcess {
  host("laptop").write_file("mine", song())
  process =
    host("laptop").start_command("{command} --rate 10 --server {main_host().address()}:8090")
  wait(1s)
  kill()
  wait(1s)
  expect process.exit_code() is none
  process
}

test "an upload outlasts a restart of the server" {
  with_server(() => {
    process = start_and_kill_server("put tune --from mine")
    start(server_arguments)
    expect process.wait_for_exit(20s) == 0 and read_file_bytes("files/tune") == song()
  })
}

test "a download that was reported outlasts a power loss on the client" {
  with_server(() => {
    laptop = host("laptop")
    expect laptop.run_command("get song --to copy --server {main_host().address()}:8090").exit_code
      == 0
    laptop.power_loss()
    expect laptop.read_file_bytes("copy") == song()
  })
}

test "a download outlasts a restart of the server, even if the file has changed" {
  with_server(() => {
    process = start_and_kill_server("get song --to copy")
    contents = each(song(), song().reversed())
    write_file("files/song", contents)
    start(server_arguments)
    expect process.wait_for_exit(20s) == 0 and host("laptop").read_file_bytes("copy") == contents
  })
}

test "a download keeps its packets when it has to begin again" {
  with_server(() => {
    pretend.listen()
    process = start_command("get song --to copy --server 127.0.0.1:9001")
    source = Source.new(file_of(2000))
    for block in 0..2 {
      expect pretend.next_request() is :get(_)
      _ = pretend.answer(:packet(source.manifest, packet_of(source, [block])))
      pretend.say(:expired)
      if block == 0 {
        expect becomes_true(1s, () => pretend.hear() is some((_, :hello(_))))
      }
    }

    expect process.wait_for_exit(5s) == 0 and read_file_bytes("copy") == file_of(2000)
  })
}

test "an upload sends no more packets once none is missing, and waits to hear that it's stored" {
  with_server(() => {
    pretend.listen()
    since = checkpoint()
    process = start_command("put song --from mine --rate 20 --server 127.0.0.1:9001")
    expect becomes_true(1s, () => pretend.next_request() is :packet(_))

    // The packets that it has had time to send by now may still be waiting to be read.
    _ = pretend.answer(:progress(0))
    sent = 1 + (checkpoint().at - since.at) * 20 / 1000
    later = List.filled_by(100, _ => pretend.answer(:progress(0)))
    expect later.count(request => request is :packet(_)) < sent
    expect process.exit_code() is none

    stored = Reply.stored(Report { blocks: 30, extra: 7, eliminated: 2 })
    pretend.say(stored)
    expect process.wait_for_exit(1s) == 0
    expect process.stdout()
      == "stored song: 30 blocks (28 peeled, 2 by elimination), extra packets: 7\n"
  })
}

test "an upload begins again after a mismatch, but only once" {
  with_server(() => {
    pretend.listen()
    process = start_command("put song --from mine --rate 1 --server 127.0.0.1:9001")
    (refusal, tries) = each((Refusal.mismatch, 2), (Refusal.failed, 1))
    var nonces = Set<Nonce?>(), sent = pretend.hear()
    while sent is some((_, request)) {
      if request is :hello(nonce) { nonces.add(nonce) }
      reply: Reply = if request is :hello(nonce) { :welcome(nonce) } else { :refused(refusal) }
      sent = pretend.exchange(reply)
    }

    expect nonces.size == tries and process.exit_code() == 1
    expect process.stderr().contains(refusal.message)
  })
}

test "the client says stop once it has enough, and saves nothing that doesn't match" {
  with_server(() => {
    pretend.listen()
    process = start_command("get song --to copy --server 127.0.0.1:9001")
    expect pretend.next_request() is :get(_)

    forged = text_source("tulip").packet(0)
    reply = Reply.packet(text_source("roses").manifest, forged)
    pretend.say(reply)
    expect becomes_true(1s, () => pretend.next_request() is :stop)

    expect process.wait_for_exit(5s) == 1 and process.stderr().contains("doesn't match")
    expect read_file_bytes("copy") is none
  })
}
