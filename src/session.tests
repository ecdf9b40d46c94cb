// These tests are of how long the real client waits, how it stops, and which replies it heeds.
import random
import tasks
import server/scenarios {
  HostProcess, becomes_true, checkpoint, read_file_bytes, run_command, start_command, wait,
  write_file,
}
import /test/samples { file_of, song, survey, text_source }
import ./decoder { Report }
import ./pretend
import ./scenes { direct, relayed, with_relay, with_server }
import ./wire { Nonce, Reply, Ticket }

with scenarios

// ## Giving up

test "the client gives up on a silent server after 30 seconds" {
  with_relay(loss: 1.0, () => {
    since = checkpoint()
    result = run_command("get song --to copy {relayed}")
    expect result.exit_code == 1 and result.stderr.contains("hasn't answered")
    expect 30_000 <= checkpoint().at - since.at < 31_000
  })
}

test "info gives up on a missing server after 30 seconds" {
  with_server(() => {
    since = checkpoint()
    result = run_command("info {survey} --server 127.0.0.1:9001")
    expect result.exit_code == 1 and result.stdout.is_empty()
    expect result.stderr == "error: the server hasn't answered for 30s\n"
    expect 30_000 <= checkpoint().at - since.at < 31_000
  })
}

test "the client waits its turn for 30 seconds, and then says why it gave up" {
  with_server(() => {
    pretend.listen()
    since = checkpoint()
    process = start_command("get song --to copy --server 127.0.0.1:9001")
    expect pretend.next_request() is :get(_)
    while checkpoint().at - since.at < 29_000 { expect pretend.answer(:refused(:busy)) is :get(_) }

    expect process.exit_code() is none
    expect process.wait_for_exit(2s) == 1 and process.stderr().contains("too many transfers")
  })
}

// ## Time that the client loses by itself

fn suspend(process: HostProcess, time: Duration) {
  process.signal(:stop)
  wait(time)
  process.signal(:cont)
}

test "a transfer that's suspended for 32 seconds finishes within 10 more" {
  set_time_limit(120s)
  with_server(() => {
    write_file("files/film", file_of(3_000_000))
    work = each("put copy --from files/film", "get film --to files/copy")
    process = start_command("{work} {direct}")
    expect process.wait_for_exit(1500ms) is none
    suspend(process, 32s)
    expect process.wait_for_exit(10s) == 0 and read_file_bytes("files/copy") == file_of(3_000_000)
  })
}

// Lets the process run for up to 5 seconds and then suspends it, up to 4 times. Returns how long it
// was suspended in all.
fn suspend_at_random(process: HostProcess, seed: Int) -> Duration {
  var rng = random.new(seed), total = 0s
  for _ in 0..=rng.below(4) {
    wait(rng.below(5000) * 1ms)
    time = 200ms + rng.below([1000, 20_000, 150_000][rng.below(3)]) * 1ms
    suspend(process, time)
    total += time
  }

  total
}

test "however it's suspended, a client gives up after just 30 seconds of listening" {
  set_time_limit(120s)
  with_server(() => {
    work = each("put a --from mine", "get a --to copy", "info a")
    since = checkpoint()
    process = start_command("{work} --server 127.0.0.1:9001")
    suspended = suspend_at_random(process, each(0..8))
    expect process.wait_for_exit(31s) == 1
    expect process.stderr() == "error: the server hasn't answered for 30s\n"
    expect 30s <= (checkpoint().at - since.at) * 1ms - suspended < 31s
  })
}

test "a client that's suspended while it waits its turn still waits for 30 seconds" {
  with_server(() => {
    since = checkpoint()
    process = start_command("get a --to copy --server 127.0.0.1:9001")
    _ = tasks.all(
      () => pretend.record(72s, request => pretend.welcome_or(:refused(:busy), request)),
      () => {
        wait(10s)
        suspend(process, 40s)
        expect process.wait_for_exit(21s) == 1 and 70_000 <= checkpoint().at - since.at < 71_000
      },
    )

    expect process.stderr() == "error: the server has too many transfers\n"
  })
}

test "however it's suspended, a transfer finishes" {
  set_time_limit(120s)
  with_relay(loss: 0.5, () => {
    work = each("put copy --from mine", "get song --to files/copy")
    process = start_command("{work} --rate 3 {relayed}")
    _ = suspend_at_random(process, each(0..8))
    expect process.wait_for_exit(60s) == 0 and read_file_bytes("files/copy") == song()
  })
}

// ## Stopping

test "a client that's interrupted says stop" {
  with_server(() => {
    pretend.listen()
    process = start_command("get song --to copy --server 127.0.0.1:9001")
    expect pretend.next_request() is :get(_)

    process.signal(:int)
    expect becomes_true(1s, () => pretend.next_request() is :stop)
    expect process.wait_for_exit(5s) == 130
  })
}

test "an interrupted put sends only stops, for 3 seconds if none is answered" {
  with_server(() => {
    process = start_command("put a --from mine --server 127.0.0.1:9001")
    (heard, _) = tasks.all(
      () => pretend.record(5s, request => pretend.welcome_or(none, request)),
      () => {
        wait(1s)
        process.signal(:int)
        expect process.wait_for_exit(2950ms) is none and process.wait_for_exit(150ms) == 130
      },
    )

    expect process.stderr() == "error: interrupted\n"
    expect heard.any(one => one.request is :packet(_))
    later = heard.filter(one => one.at > 1010ms or one.request is :stop)
    expect later.all(one => one.request is :stop) and 58 <= later.size <= 62
  })
}

test "an interrupted info ends at once, and sends no stop" {
  with_server(() => {
    process = start_command("info a --server 127.0.0.1:9001")
    (heard, _) = tasks.all(
      () => pretend.record(5s, _ => none),
      () => {
        wait(1s)
        process.signal(:int)
        expect process.wait_for_exit(10ms) == 130
      },
    )

    expect process.stderr() == "error: interrupted\n"
    expect not heard.is_empty() and heard.all(one => one.request is :question(_))
  })
}

// ## Strangers, who can forge the server's address but can't read the traffic

// These are late replies to an earlier transfer from the same port, or forgeries.
fn send_stray_replies() {
  tulip = text_source("tulip")
  replies: List<Reply> = [
    :packet(tulip.manifest, tulip.packet(0)),
    :stored(Report { blocks: 30, extra: 0, eliminated: 0 }),
    :already_stored,
    :refused(:not_found),
    :expired,
    :stopped,
  ]

  for ticket in [
    Ticket { ..pretend.own_ticket, number: 9 },
    Ticket { ..pretend.own_ticket, seal: 9 },
  ] {
    for reply in replies { pretend.say(reply, ticket) }
  }
}

test "the client ignores replies that carry another ticket, before and after its welcome" {
  with_server(() => {
    pretend.listen()
    work = each("get song --to copy", "put song --from mine --rate 1")
    process = start_command("{work} --server 127.0.0.1:9001")
    nonce = pretend.next_hello()
    send_stray_replies()

    _ = pretend.next_request()
    send_stray_replies()
    pretend.say(:welcome(nonce), Ticket { number: 9, seal: 9 })
    wait(1s)
    expect process.exit_code() is none and read_file_bytes("copy") is none

    pretend.say(:refused(:failed))
    expect process.wait_for_exit(1s) == 1 and process.stderr().contains("the server failed")

    // It kept to its own ticket throughout.
    while pretend.hear() is some((ticket, request)) {
      expect ticket == pretend.own_ticket and request is not :stop
    }
  })
}

const forged_ticket = Ticket { number: 9, seal: 9 }

fn only_packet_of(text: Str) -> Reply {
  source = text_source(text)
  :packet(source.manifest, source.packet(0))
}

// Sends the reply to the client, or just listens, and expects to hear nothing but hellos.
fn forge(reply: Reply?, ticket: Ticket = forged_ticket) {
  expect pretend.exchange(reply, ticket, 20ms) is none | some((_, :hello(_)))
}

// Sends a welcome with no nonce and one that's a bit off, and follows each with the reply.
fn forge_welcomes(nonce: Nonce, reply: Reply) {
  for at, welcome in [Reply.welcome(none), :welcome(nonce ^ 1)] {
    ticket = Ticket { ..forged_ticket, seal: u64(at) }
    forge(welcome, ticket)
    forge(reply, ticket)
  }
}

test "a forged welcome can't make a download save another file" {
  with_server(() => {
    pretend.listen()
    process = start_command("get a --to copy --server 127.0.0.1:9001")
    forge_welcomes(pretend.next_hello(), only_packet_of("forged"))
    for _ in 0..20 { forge(none) }

    expect pretend.next_request() is :get(_)
    pretend.say(only_packet_of("real"))
    expect process.wait_for_exit(5s) == 0 and read_file_bytes("copy") == "real".bytes
  })
}

test "a forged welcome can't make an upload report a success, or put off giving up" {
  with_server(() => {
    pretend.listen()
    since = checkpoint()
    process = start_command("put a --from mine --server 127.0.0.1:9001")
    nonce = pretend.next_hello()
    while process.wait_for_exit(1s) is none and checkpoint().at - since.at < 40_000 {
      forge_welcomes(nonce, :already_stored)
    }

    expect process.exit_code() == 1 and process.stdout().is_empty()
    expect process.stderr().contains("hasn't answered")
    expect 30_000 <= checkpoint().at - since.at < 31_000
  })
}

test "each run has its own nonce" {
  with_server(() => {
    pretend.listen()
    nonces = List.filled_by(3, _ => {
      process = start_command("put a --from mine --server 127.0.0.1:9001")
      nonce = pretend.next_hello()
      process.signal(:kill)
      pretend.skip_waiting()
      nonce
    })

    expect Set.of(nonces).size == 3
  })
}

test "a late welcome to an earlier hello still counts" {
  with_server(() => {
    pretend.listen()
    process = start_command("put a --from mine --server 127.0.0.1:9001")
    first = pretend.next_hello()
    for _ in 0..100 { _ = pretend.next_hello() }

    for reply in [Reply.welcome(first), :already_stored] { pretend.say(reply) }

    expect process.wait_for_exit(1s) == 0
  })
}

// Forgeries have few tickets between them, so that one can build on another.
data Forgery { reply: Reply, has_ticket: Bool }

test "whatever a stranger sends, the client ends as the server says" (forgeries: List<Forgery>) {
  with_server(() => {
    pretend.listen()
    work = each("get song --to copy", "put song --from mine --rate 1")
    process = start_command("{work} --server 127.0.0.1:9001")
    _ = pretend.next_hello()
    for Forgery { reply, has_ticket } in forgeries {
      forge(reply, if has_ticket { forged_ticket } else { wire.no_ticket })
    }

    _ = pretend.next_request()
    pretend.say(:refused(:failed))
    expect process.wait_for_exit(1s) == 1 and process.stderr().contains("the server failed")
    expect process.stdout().is_empty() and read_file_bytes("copy") is none
  })
}
