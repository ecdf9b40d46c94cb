// These tests run the real client against the real server, on a simulated machine.
import io
import random
import system
import tasks
import server/scenarios {
  CommandResult, HostProcess, TestHost, becomes_true, checkpoint, host, kill, main_host,
  read_file_bytes, run_command, start, start_command, wait, write_file,
}
import /test/relay
import /test/samples { file_of, hello_line, packet_of, song, survey, text_source }
import ./pretend
import ./scenes { server_arguments, with_server }
import ./wire { Nonce, Refusal, Reply, Request, Ticket }

with scenarios

const direct = "--server 127.0.0.1:8090"
const relayed = "--server 127.0.0.1:9000"

// The relay at `relayed` loses that share of the datagrams, and any that's larger than `max_size`.
fn with_relay(loss: F64 = 0.0, max_size: Size = 2000, scene: fn()) {
  with_server(beside: () => relay.run(9000, 8090, loss, max_size), scene)
}

test "a file goes up and comes down again, over a link that loses most datagrams" {
  with_relay(loss: each(0.0, 0.5, 0.9), () => {
    sent = run_command("put tune --from mine {relayed}")
    expect sent.exit_code == 0 and sent.stdout.starts_with("stored tune: 30 blocks (")
    expect read_file_bytes("files/tune") == song()

    received = run_command("get tune --to copy {relayed}")
    expect received.exit_code == 0 and received.stdout.starts_with("received tune: 30 blocks (")
    expect read_file_bytes("copy") == song()
  })
}

test "an empty file goes up and comes down again" {
  with_server(() => {
    expect run_command("put nothing --from empty {direct}").exit_code == 0
    expect run_command("get nothing --to copy {direct}").exit_code == 0
    expect read_file_bytes("copy") == []
  })
}

test "the client says what the server answered" {
  with_server(() => {
    expect run_command("put song --from mine {direct}")
      == CommandResult { stdout: "the server already has song\n" }

    taken = run_command("put song --from empty {direct}")
    expect taken.exit_code == 1 and taken.stderr.contains("a different file has that name")

    missing = run_command("get poem --to copy {direct}")
    expect missing.exit_code == 1 and missing.stderr.contains("there's no such file")
    expect read_file_bytes("copy") is none

    expect run_command("get ../secret --to copy {direct}").exit_code == 2
    expect run_command("get song --to copy --rate 0 {direct}").exit_code == 2
  })
}

test "the client gives up on a silent server after 30 seconds" {
  with_relay(loss: 1.0, () => {
    since = checkpoint()
    result = run_command("get song --to copy {relayed}")
    expect result.exit_code == 1 and result.stderr.contains("hasn't answered")
    expect 30_000 <= checkpoint().at - since.at < 31_000
  })
}

test "an upload ends after 2 minutes on a link that drops large datagrams, and says why" {
  with_relay(max_size: 599, () => {
    write_file("mine", file_of(100_000))
    since = checkpoint()
    process = start_command("put film --from mine --rate 20 {relayed}")
    expect process.wait_for_exit(121s) == 1 and checkpoint().at - since.at >= 120_000
    expect process.stderr()
      .contains("no packet has reached the server for 2 minutes; the link may drop large datagrams")
    expect process.stdout().is_empty() and read_file_bytes("files/film") is none
  })
}

test "a download ends after 30 seconds on a link that drops large datagrams" {
  with_relay(max_size: 599, () => {
    expect start_command("get song --to copy --rate 20 {relayed}").wait_for_exit(31s) == 1
  })
}

test "a transfer that takes longer than 30 seconds isn't given up" {
  with_server(() => {
    write_file("files/film", file_of(50_000))
    work = each("put copy --from files/film", "get film --to files/copy")
    since = checkpoint()
    expect run_command("{work} --rate 1 {direct}").exit_code == 0
    expect read_file_bytes("files/copy") == file_of(50_000) and checkpoint().at - since.at > 45_000
  })
}

test "more clients than the server takes at once all get their turn" {
  with_server(() => {
    clients = List.filled_by(20, i => {
      work = if i % 2 == 0 { "put tune-{i} --from mine" } else { "get song --to files/tune-{i}" }
      start_command("{work} --rate 100 {direct}")
    })

    for i, process in clients {
      expect process.wait_for_exit(10s) == 0 and read_file_bytes("files/tune-{i}") == song()
    }
  })
}

// Starts a slow transfer on another machine, and kills the server partway through it.
fn start_and_kill_server(command: Str) -> HostProcess {
  host("laptop").write_file("mine", song())
  process =
    host("laptop").start_command("{command} --rate 10 --server {main_host().address()}:8090")
  wait(1s)
  kill()
  wait(1s)
  expect process.exit_code() is none
  process
}

test "an upload outlasts a restart of the server" {
  with_server(() => {
    process = start_and_kill_server("put tune --from mine")
    start(server_arguments)
    expect process.wait_for_exit(20s) == 0 and read_file_bytes("files/tune") == song()
  })
}

test "a download that was reported outlasts a power loss on the client" {
  with_server(() => {
    laptop = host("laptop")
    expect laptop.run_command("get song --to copy --server {main_host().address()}:8090").exit_code
      == 0
    laptop.power_loss()
    expect laptop.read_file_bytes("copy") == song()
  })
}

test "a download outlasts a restart of the server, even if the file has changed" {
  with_server(() => {
    process = start_and_kill_server("get song --to copy")
    contents = each(song(), song().reversed())
    write_file("files/song", contents)
    start(server_arguments)
    expect process.wait_for_exit(20s) == 0 and host("laptop").read_file_bytes("copy") == contents
  })
}

test "a download keeps its packets when it has to begin again" {
  with_server(() => {
    pretend.listen()
    process = start_command("get song --to copy --server 127.0.0.1:9001")
    source = Source.new(file_of(2000))
    for block in 0..2 {
      expect pretend.next_request() is :get(_)
      _ = pretend.answer(:packet(source.manifest, packet_of(source, [block])))
      pretend.say(:expired)
      if block == 0 {
        expect becomes_true(1s, () => pretend.hear() is some((_, :hello(_))))
      }
    }

    expect process.wait_for_exit(5s) == 0 and read_file_bytes("copy") == file_of(2000)
  })
}

test "an upload sends no more packets once none is missing, and waits to hear that it's stored" {
  with_server(() => {
    pretend.listen()
    since = checkpoint()
    process = start_command("put song --from mine --rate 20 --server 127.0.0.1:9001")
    expect becomes_true(1s, () => pretend.next_request() is :packet(_))

    // The packets that it has had time to send by now may still be waiting to be read.
    _ = pretend.answer(:progress(0))
    sent = 1 + (checkpoint().at - since.at) * 20 / 1000
    later = List.filled_by(100, _ => pretend.answer(:progress(0)))
    expect later.count(request => request is :packet(_)) < sent
    expect process.exit_code() is none

    stored = Reply.stored(Report { blocks: 30, extra: 7, eliminated: 2 })
    pretend.say(stored)
    expect process.wait_for_exit(1s) == 0
    expect process.stdout()
      == "stored song: 30 blocks (28 peeled, 2 by elimination), extra packets: 7\n"
  })
}

test "an upload begins again after a mismatch, but only once" {
  with_server(() => {
    pretend.listen()
    process = start_command("put song --from mine --rate 1 --server 127.0.0.1:9001")
    (refusal, tries) = each((Refusal.mismatch, 2), (Refusal.failed, 1))
    var nonces = Set<Nonce?>(), sent = pretend.hear()
    while sent is some((_, request)) {
      if request is :hello(nonce) { nonces.add(nonce) }
      reply: Reply = if request is :hello(nonce) { :welcome(nonce) } else { :refused(refusal) }
      sent = pretend.exchange(reply)
    }

    expect nonces.size == tries and process.exit_code() == 1
    expect process.stderr().contains(refusal.message)
  })
}

test "the client waits its turn for 30 seconds, and then says why it gave up" {
  with_server(() => {
    pretend.listen()
    since = checkpoint()
    process = start_command("get song --to copy --server 127.0.0.1:9001")
    expect pretend.next_request() is :get(_)
    while checkpoint().at - since.at < 29_000 { expect pretend.answer(:refused(:busy)) is :get(_) }

    expect process.exit_code() is none
    expect process.wait_for_exit(2s) == 1 and process.stderr().contains("too many transfers")
  })
}

test "the client says stop once it has enough, and saves nothing that doesn't match" {
  with_server(() => {
    pretend.listen()
    process = start_command("get song --to copy --server 127.0.0.1:9001")
    expect pretend.next_request() is :get(_)

    forged = text_source("tulip").packet(0)
    reply = Reply.packet(text_source("roses").manifest, forged)
    pretend.say(reply)
    expect becomes_true(1s, () => pretend.next_request() is :stop)

    expect process.wait_for_exit(5s) == 1 and process.stderr().contains("doesn't match")
    expect read_file_bytes("copy") is none
  })
}

test "a client that's interrupted says stop" {
  with_server(() => {
    pretend.listen()
    process = start_command("get song --to copy --server 127.0.0.1:9001")
    expect pretend.next_request() is :get(_)

    process.signal(:int)
    expect becomes_true(1s, () => pretend.next_request() is :stop)
    expect process.wait_for_exit(5s) == 130
  })
}

// These are late replies to an earlier transfer from the same port, or forgeries.
fn send_stray_replies() {
  tulip = text_source("tulip")
  replies: List<Reply> = [
    :packet(tulip.manifest, tulip.packet(0)),
    :stored(Report { blocks: 30, extra: 0, eliminated: 0 }),
    :already_stored,
    :refused(:not_found),
    :expired,
    :stopped,
  ]

  for ticket in [
    Ticket { ..pretend.own_ticket, number: 9 },
    Ticket { ..pretend.own_ticket, seal: 9 },
  ] {
    for reply in replies { pretend.say(reply, ticket) }
  }
}

test "the client ignores replies that carry another ticket, before and after its welcome" {
  with_server(() => {
    pretend.listen()
    work = each("get song --to copy", "put song --from mine --rate 1")
    process = start_command("{work} --server 127.0.0.1:9001")
    nonce = pretend.next_hello()
    send_stray_replies()

    _ = pretend.next_request()
    send_stray_replies()
    pretend.say(:welcome(nonce), Ticket { number: 9, seal: 9 })
    wait(1s)
    expect process.exit_code() is none and read_file_bytes("copy") is none

    pretend.say(:refused(:failed))
    expect process.wait_for_exit(1s) == 1 and process.stderr().contains("the server failed")

    // It kept to its own ticket throughout.
    while pretend.hear() is some((ticket, request)) {
      expect ticket == pretend.own_ticket and request is not :stop
    }
  })
}

// ## When requests go

// Runs the command, and expects about that many of its requests from 1 to 4 seconds and from 6
// to 9.
fn expect_repeats(
  command: Str,
  name_size: Size,
  counts: (Int, Int),
  respond: fn(Request) -> Reply?,
) {
  with_server(() => {
    write_file("mine", file_of(100_000))
    _ = start_command("{command} {"x".repeat(name_size)} --server 127.0.0.1:9001")
    requests = pretend.record(9s, respond).filter(heard => heard.request is not :packet(_))
    for (from, expected) in [(1s, counts.0), (6s, counts.1)] {
      count = requests.count(heard => from <= heard.at < from + 3s)
      expect (count - expected).abs() <= max(expected / 10, 2)
    }
  })
}

const slow_put = "put --from mine --rate 1"
const plain_get = "get --to copy"

test "an unanswered hello goes every 15 ms" {
  expect_repeats(each(slow_put, plain_get), each(1, 200), (200, 200), _ => none)
}

test "after the welcome, a request goes 20 times a second, and a put faster after 5 silent seconds" {
  (command, counts) = each((plain_get, (60, 60)), (slow_put, (63, 222)))
  expect_repeats(command, each(1, 200), counts, request => pretend.welcome_or(none, request))
}

test "while a download's packets come, a long get goes less often" {
  (name_size, count) = each((1, 60), (200, 13))
  source = Source.new(file_of(100_000))
  packet = Reply.packet(source.manifest, source.packet(0))
  expect_repeats(
    plain_get,
    name_size,
    (count, count),
    request => pretend.welcome_or(packet, request),
  )
}

test "a long put goes less often while packets are missing, and not once none is" {
  (name_size, missing, count) = each((1, 98, 48), (200, 98, 12), (200, 0, 60))
  progress = Reply.progress(missing)
  expect_repeats(
    slow_put,
    name_size,
    (count, count),
    request => pretend.welcome_or(progress, request),
  )
}

test "an unanswered question goes at 2,000 bytes a second, and every 15 ms after 5 seconds" {
  (name_size, counts) = each((1, (96, 200)), (200, (23, 200)))
  expect_repeats("info", name_size, counts, _ => none)
}

test "an interrupted info ends at once, and sends no stop" {
  with_server(() => {
    process = start_command("info a --server 127.0.0.1:9001")
    (heard, _) = tasks.all(
      () => pretend.record(5s, _ => none),
      () => {
        wait(1s)
        process.signal(:int)
        expect process.wait_for_exit(10ms) == 130
      },
    )

    expect process.stderr() == "error: interrupted\n"
    expect not heard.is_empty() and heard.all(one => one.request is :question(_))
  })
}

test "an interrupted put sends only stops, for 3 seconds if none is answered" {
  with_server(() => {
    process = start_command("put a --from mine --server 127.0.0.1:9001")
    (heard, _) = tasks.all(
      () => pretend.record(5s, request => pretend.welcome_or(none, request)),
      () => {
        wait(1s)
        process.signal(:int)
        expect process.wait_for_exit(2950ms) is none and process.wait_for_exit(150ms) == 130
      },
    )

    expect process.stderr() == "error: interrupted\n"
    expect heard.any(one => one.request is :packet(_))
    later = heard.filter(one => one.at > 1010ms or one.request is :stop)
    expect later.all(one => one.request is :stop) and 58 <= later.size <= 62
  })
}

// ## Time that the client loses by itself

fn suspend(process: HostProcess, time: Duration) {
  process.signal(:stop)
  wait(time)
  process.signal(:cont)
}

test "a transfer that's suspended for 32 seconds finishes within 10 more" {
  set_time_limit(120s)
  with_server(() => {
    write_file("files/film", file_of(3_000_000))
    work = each("put copy --from files/film", "get film --to files/copy")
    process = start_command("{work} {direct}")
    expect process.wait_for_exit(1500ms) is none
    suspend(process, 32s)
    expect process.wait_for_exit(10s) == 0 and read_file_bytes("files/copy") == file_of(3_000_000)
  })
}

// Lets the process run for up to 5 seconds and then suspends it, up to 4 times. Returns how long it
// was suspended in all.
fn suspend_at_random(process: HostProcess, seed: Int) -> Duration {
  var rng = random.new(seed), total = 0s
  for _ in 0..=rng.below(4) {
    wait(rng.below(5000) * 1ms)
    time = 200ms + rng.below([1000, 20_000, 150_000][rng.below(3)]) * 1ms
    suspend(process, time)
    total += time
  }

  total
}

test "however it's suspended, a client gives up after just 30 seconds of listening" {
  set_time_limit(120s)
  with_server(() => {
    work = each("put a --from mine", "get a --to copy", "info a")
    since = checkpoint()
    process = start_command("{work} --server 127.0.0.1:9001")
    suspended = suspend_at_random(process, each(0..8))
    expect process.wait_for_exit(31s) == 1
    expect process.stderr() == "error: the server hasn't answered for 30s\n"
    expect 30s <= (checkpoint().at - since.at) * 1ms - suspended < 31s
  })
}

test "a client that's suspended while it waits its turn still waits for 30 seconds" {
  with_server(() => {
    since = checkpoint()
    process = start_command("get a --to copy --server 127.0.0.1:9001")
    _ = tasks.all(
      () => pretend.record(72s, request => pretend.welcome_or(:refused(:busy), request)),
      () => {
        wait(10s)
        suspend(process, 40s)
        expect process.wait_for_exit(21s) == 1 and 70_000 <= checkpoint().at - since.at < 71_000
      },
    )

    expect process.stderr() == "error: the server has too many transfers\n"
  })
}

test "however it's suspended, a transfer finishes" {
  set_time_limit(120s)
  with_relay(loss: 0.5, () => {
    work = each("put copy --from mine", "get song --to files/copy")
    process = start_command("{work} --rate 3 {relayed}")
    _ = suspend_at_random(process, each(0..8))
    expect process.wait_for_exit(60s) == 0 and read_file_bytes("files/copy") == song()
  })
}

// ## Where a download is saved

// A machine with a folder `dir` and a plain file `f`, and nothing called `none`.
fn furnished_laptop() -> TestHost {
  laptop = host("laptop")
  for path in ["dir/f", "f"] { laptop.write_file(path, "keep") }

  laptop
}

fn count_changes(machine: TestHost) -> Int { machine.edit_disk(disk => disk.changes_tried) }

test "a download that has nowhere to go fails at once, and sends and changes nothing" {
  with_server(() => {
    pretend.listen()
    laptop = furnished_laptop()
    changes = count_changes(laptop)
    (to, problem) = each(
      ("none/o", "its parent folder doesn't exist"),
      ("dir", "it's a folder"),
      ("f/o", "its parent isn't a folder"),
    )

    process = laptop.start_command("get a --to {to} --server {main_host().address()}:9001")
    expect process.wait_for_exit(100ms) == 1
    expect process.stderr().contains(to) and process.stderr().contains(problem)
    expect pretend.hears_nothing() and count_changes(laptop) == changes
  })
}

test "whatever the path, a download begins exactly when it could be saved there" {
  with_server(() => {
    pretend.listen()
    laptop = furnished_laptop()
    changes = count_changes(laptop)
    to = each("", "dir/", "f/", "none/", "dir/../", "none/../", "dir/f/", "dir/none/")
      + each("dir", "f", "none", ".", "..")
      + each("", "/")

    process = laptop.start_command("get a --to {to} --server {main_host().address()}:9001")
    has_begun = not pretend.hears_nothing()
    expect count_changes(laptop) == changes
    expect has_begun or (process.exit_code() == 1 and process.stderr().contains(to))
    expect has_begun == laptop.run_function(() => can_save(to))
  })
}

fn can_save(path: Str) -> Bool {
  io.save(system.any_path(path), "roses") catch _ { return false }
  true
}

test "a download that's refused leaves the disk as it was" {
  with_server(() => {
    laptop = furnished_laptop()
    changes = count_changes(laptop)
    to = each("f", "new")
    result = laptop.run_command("get zz --to {to} --server {main_host().address()}:8090")
    expect result.exit_code == 1 and result.stderr.contains("there's no such file")
    expect laptop.read_file("f") == "keep" and laptop.read_file("new") is none
    expect count_changes(laptop) == changes
  })
}

// ## Strangers, who can forge the server's address but can't read the traffic

const forged_ticket = Ticket { number: 9, seal: 9 }

fn only_packet_of(text: Str) -> Reply {
  source = text_source(text)
  :packet(source.manifest, source.packet(0))
}

// Sends the reply to the client, or just listens, and expects to hear nothing but hellos.
fn forge(reply: Reply?, ticket: Ticket = forged_ticket) {
  expect pretend.exchange(reply, ticket, 20ms) is none | some((_, :hello(_)))
}

// Sends a welcome with no nonce and one that's a bit off, and follows each with the reply.
fn forge_welcomes(nonce: Nonce, reply: Reply) {
  for at, welcome in [Reply.welcome(none), :welcome(nonce ^ 1)] {
    ticket = Ticket { ..forged_ticket, seal: u64(at) }
    forge(welcome, ticket)
    forge(reply, ticket)
  }
}

test "a forged welcome can't make a download save another file" {
  with_server(() => {
    pretend.listen()
    process = start_command("get a --to copy --server 127.0.0.1:9001")
    forge_welcomes(pretend.next_hello(), only_packet_of("forged"))
    for _ in 0..20 { forge(none) }

    expect pretend.next_request() is :get(_)
    pretend.say(only_packet_of("real"))
    expect process.wait_for_exit(5s) == 0 and read_file_bytes("copy") == "real".bytes
  })
}

test "a forged welcome can't make an upload report a success, or put off giving up" {
  with_server(() => {
    pretend.listen()
    since = checkpoint()
    process = start_command("put a --from mine --server 127.0.0.1:9001")
    nonce = pretend.next_hello()
    while process.wait_for_exit(1s) is none and checkpoint().at - since.at < 40_000 {
      forge_welcomes(nonce, :already_stored)
    }

    expect process.exit_code() == 1 and process.stdout().is_empty()
    expect process.stderr().contains("hasn't answered")
    expect 30_000 <= checkpoint().at - since.at < 31_000
  })
}

test "each run has its own nonce" {
  with_server(() => {
    pretend.listen()
    nonces = List.filled_by(3, _ => {
      process = start_command("put a --from mine --server 127.0.0.1:9001")
      nonce = pretend.next_hello()
      process.signal(:kill)
      pretend.skip_waiting()
      nonce
    })

    expect Set.of(nonces).size == 3
  })
}

test "a late welcome to an earlier hello still counts" {
  with_server(() => {
    pretend.listen()
    process = start_command("put a --from mine --server 127.0.0.1:9001")
    first = pretend.next_hello()
    for _ in 0..100 { _ = pretend.next_hello() }

    for reply in [Reply.welcome(first), :already_stored] { pretend.say(reply) }

    expect process.wait_for_exit(1s) == 0
  })
}

// Forgeries have few tickets between them, so that one can build on another.
data Forgery { reply: Reply, has_ticket: Bool }

test "whatever a stranger sends, the client ends as the server says" (forgeries: List<Forgery>) {
  with_server(() => {
    pretend.listen()
    work = each("get song --to copy", "put song --from mine --rate 1")
    process = start_command("{work} --server 127.0.0.1:9001")
    _ = pretend.next_hello()
    for Forgery { reply, has_ticket } in forgeries {
      forge(reply, if has_ticket { forged_ticket } else { wire.no_ticket })
    }

    _ = pretend.next_request()
    pretend.say(:refused(:failed))
    expect process.wait_for_exit(1s) == 1 and process.stderr().contains("the server failed")
    expect process.stdout().is_empty() and read_file_bytes("copy") is none
  })
}

// ## Asking about a file

fn info(name: Str = survey) -> CommandResult { run_command("info {name} {direct}") }

test "info describes a file that was stored, and then the one that's written over it" {
  with_server(() => {
    name = each(survey, "a", "a".repeat(200))
    write_file("mine", "hello")
    expect run_command("put {name} --from mine {direct}").exit_code == 0
    expect info(name) == CommandResult { stdout: hello_line }

    write_file("files/{name}", "hellp")
    expect info(name) == CommandResult {
      stdout: "5 fdd7585e08c4e2afd71dcabdb4636c89d557a3f42db9e2040c8bbd1708aa4ce7\n",
    }
  })
}

test "info describes the smallest and the largest file" {
  with_server(() => {
    (size, line) = each(
      (0, "0 e3b0c44298fc1c149afbf4c8996fb92427ae41e4649b934ca495991b7852b855\n"),
      (16 << 20, "16777216 080acf35a507ac9849cfcba47dc2ad83e01b75663a516279c8b9d243b719643e\n"),
    )

    write_file("files/{survey}", List.filled(size, u8(0)))
    expect info() == CommandResult { stdout: line }
  })
}

test "info fails as get does" {
  with_server(() => {
    write_file("files/album/a", "x")
    write_file("files/large", List.filled((16 << 20) + 1, u8(0)))
    for (name, why) in [
      (survey, "there's no such file"),
      ("album", "there's no such file"),
      ("large", "the file is larger than 16 MiB"),
    ] {
      expect info(name) == run_command("get {name} --to copy {direct}")
      expect info(name).exit_code == 1 and info(name).stdout.is_empty()
      expect info(name).stderr == "error: {why}\n"
    }

    dotted = info(".{survey}")
    expect dotted.exit_code == 2 and dotted.stdout.is_empty()
    expect dotted.stderr.lines()[0]
      == run_command("get .{survey} --to copy {direct}").stderr.lines()[0]
  })
}

test "info gives up on a missing server after 30 seconds" {
  with_server(() => {
    since = checkpoint()
    result = run_command("info {survey} --server 127.0.0.1:9001")
    expect result.exit_code == 1 and result.stdout.is_empty()
    expect result.stderr == "error: the server hasn't answered for 30s\n"
    expect 30_000 <= checkpoint().at - since.at < 31_000
  })
}

// Expects a question, and returns what it has in place of a ticket.
fn next_question() -> Ticket {
  (nonce, :question(name)) = pretend.hear() else panic("no question")
  expect name == "a"
  nonce
}

test "info sends nothing but its question, and heeds only a reply that has all of its nonce" {
  with_server(() => {
    pretend.listen()
    process = start_command("info a --server 127.0.0.1:9001")
    nonce = next_question()
    forged: List<Reply> = [
      :answer(Source.new(song()).manifest),
      :refused(:not_found),
      :expired,
      :welcome(none),
    ]

    for ticket in [
      wire.no_ticket,
      Ticket { ..nonce, number: nonce.number ^ 1 },
      Ticket { ..nonce, seal: nonce.seal ^ 1 },
    ] {
      for reply in forged { pretend.say(reply, ticket) }

      expect next_question() == nonce
    }

    wait(300ms)  // Its repeats pile up, and any stop would come behind them.
    pretend.say(:answer(text_source("hello").manifest), nonce)
    expect process.wait_for_exit(10ms) == 0 and process.stdout() == hello_line
    while pretend.hear() is some(sent) { expect sent == (nonce, :question("a")) }
  })
}

test "an unanswered info is never more than 5 seconds behind a question every 15 ms" {
  with_server(() => {
    _ = start_command("info {"x".repeat(each(1, 200))} --server 127.0.0.1:9001")
    times = pretend.record(31s, _ => none).map(heard => heard.at)
    expect times.size >= 25s / 15ms
    for at, time in times { expect time <= 5s + 15ms * at }
  })
}

test "each run of info has its own nonce" {
  with_server(() => {
    pretend.listen()
    halves = List.filled_by(3, _ => {
      process = start_command("info a --server 127.0.0.1:9001")
      nonce = next_question()
      process.signal(:kill)
      pretend.skip_waiting()
      [nonce.number, nonce.seal]
    })

    expect Set.of(halves.flat_map(pair => pair)).size == 6
  })
}
