// These tests put questions to the real server, on a simulated network, disk and clock.
import server/scenarios {
  main_host, read_file_bytes, send_sigterm, set_disk_fault, udp_connect_to, wait,
}
import /test/samples { file_of, get_request, put_request }
import ./fountain { Source }
import ./rank { Rank }
import ./scenes { Caller, exchange, partials_on, with_server }
import ./wire { Reply, Request }

with scenarios

fn with_a_and_b(scene: fn()) {
  with_server(files: [("files/a", "hello"), ("files/b", "roses")], scene)
}

// A client that has said no hello. Each number makes up another ticket.
fn asker(port_name: Str, number: Int = 1) -> Caller {
  udp_connect_to(port_name, 8090)
  Caller { name: port_name, ticket: Ticket { number: u64(number), seal: 7 } }
}

fn answer_for(contents: [u8]) -> Reply { :answer(Source.new(copy contents).manifest) }

test "a question gets one reply, which is shorter than itself, and so does each repeat" {
  with_a_and_b(() => {
    ann = asker("ann")
    (name, expected) = each(
      ("a", answer_for("hello")),
      ("c", Reply.refused(:not_found)),
      ("", Reply.refused(:bad_name)),
    )

    question = Request.question(name).encode(ann.ticket)
    for _ in 0..3 {
      reply = exchange("ann", question)
      expect wire.decode_reply(reply) == (ann.ticket, expected) and reply.size < question.size
      expect ann.listen() is none
    }
  })
}

test "a question is refused as a get is" {
  with_a_and_b(() => {
    name = each(
      "../secret",
      "/secret",
      "album/a",
      ".hidden",
      "..",
      "a\0",
      "album",
      "poem",
      "a".repeat(201),
    )
    refusal = Caller.new("bob").ask(get_request(name))
    expect refusal is some(:refused(_)) and asker("ann").ask(:question(name)) == refusal
  })
}

test "only a repeat gets an old answer, even if the file's size and time haven't changed" {
  with_a_and_b(() => {
    ann = asker("ann")
    expect ann.ask(:question("a")) == answer_for("hello")
    main_host().edit_disk(disk => { disk.files["files/a"] = copy "hellp".bytes })

    expect ann.ask(:question("a")) == answer_for("hello")
    expect ann.ask(:question("b")) == answer_for("roses")
    expect asker("bob").ask(:question("a")) == answer_for("hellp")
    expect asker("ann", 2).ask(:question("a")) == answer_for("hellp")
  })
}

test "clients that ask at once each get the answer about their own file" {
  with_a_and_b(() => {
    askers = List.filled_by(6, i => asker("client-{i}", i))
    files: List<(Text, Text)> = [("a", "hello"), ("b", "roses")]
    main_host().pause(1s)
    replies = simulate(only: [], () => {
      tasks.map_index(6, i => askers[i].ask(:question(files[i % 2].0), 5s))
    })

    for i, reply in replies { expect reply == answer_for(files[i % 2].1) }
  })
}

test "a question neither uses up a ticket nor reaches its transfer" {
  with_a_and_b(() => {
    ann = Caller.new("ann")
    expect ann.ask(:question("a")) == answer_for("hello")
    expect ann.ask(put_request("poem", Source.new(file_of(2000)).manifest)) == :progress(2)
    expect ann.ask(:question("b")) == answer_for("roses")
    expect ann.ask(:stop) == :stopped and ann.ask(:question("c")) == :refused(:not_found)
  })
}

test "a file that's being uploaded is missing, and asking leaves its upload and partial alone" {
  with_a_and_b(() => {
    source = Source.new(file_of(50_000))
    put = put_request("film", source.manifest)
    ann = Caller.new("ann")
    expect ann.ask(put) == :progress(49)

    var sent = Rank.new(49), seed: u64 = 0
    while sent.missing > 0 {
      if sent.missing == 29 {
        [path] = partials_on(main_host()) else panic("no partial")
        before = read_file_bytes(path)
        expect asker("bob", Int(seed)).ask(:question("film")) == :refused(:not_found)
        expect asker("bob").ask(:question(path.trim_prefix("files/"))) == :refused(:bad_name)
        expect ann.ask(put) == :progress(29) and read_file_bytes(path) == before
      }

      _ = ann.ask(:packet(source.packet(seed)))
      _ = sent.add(fountain.blocks_of(seed, 49))
      seed += 1
    }

    expect ann.listen() is some(:stored(_))
    expect asker("cat").ask(:question("film")) == answer_for(file_of(50_000))
  })
}

test "while a file is being saved, it's missing until it's whole" {
  with_a_and_b(() => {
    source = Source.new(file_of(1000))
    ann = Caller.new("ann")
    expect ann.ask(put_request("film", source.manifest)) == :progress(1)
    set_disk_fault(:slow(1s))
    _ = ann.ask(:packet(source.packet(0)))

    var replies = List.filled_by(50, i => {
      wait(100ms)
      asker("bob", i).ask(:question("film"), 5s)
    })

    replies.dedup()
    expect replies == [some(:refused(:not_found)), some(answer_for(file_of(1000)))]
  })
}

test "asking changes nothing on the disk" {
  with_a_and_b(() => {
    changes = main_host().edit_disk(disk => disk.changes_tried)
    expect asker("ann").ask(:question(each("a", "c", "album"))) is not none
    send_sigterm()
    expect main_host().edit_disk(disk => disk.changes_tried) == changes
  })
}

// ## The desk

// Only a datagram can give a Peer.
fn some_peer() -> net.Peer {
  socket = net.listen_udp("127.0.0.1", 5000) catch e { panic("can't listen: {e}") }
  _ = Udp.send(socket, "127.0.0.1", 5000, "x")
  var datagram = List<u8>()
  :ok(_, peer) = Udp.receive(socket, edit datagram, 1) else panic("no datagram")
  peer
}

// Passes `check` that many different questions, about the files a and b in turn.
fn with_questions(count: Size, check: fn([Question])) {
  with_a_and_b(() => {
    peer = main_host().run_function(some_peer)
    check(List.filled_by(count, i => Question {
      ticket: Ticket { number: u64(i), seal: 0 },
      asker: peer,
      name: if i % 2 == 0 { "a" } else { "b" },
    }))
  })
}

test "a reading answers its own questions and their repeats, but none that came after it began" {
  with_questions(5, asked => {
    var desk = Desk.new()
    for i in [0, 1, 0, 2] { expect desk.ask(asked[i]) is none }

    batch = desk.next_batch() else panic("no batch")
    expect batch == Batch { name: "a", questions: [asked[0], asked[2]] }
    for i in [0, 4] { expect desk.ask(asked[i]) is none }

    desk.remember(batch.questions, answer_for("hello"))
    expect desk.ask(asked[0]) == answer_for("hello") and desk.ask(asked[4]) is none
    expect desk.next_batch() == Batch { name: "b", questions: [asked[1]] }
    expect desk.next_batch() == Batch { name: "a", questions: [asked[4]] }
    expect desk.next_batch() is none
  })
}

test "a question that got no answer can be asked again" {
  with_questions(1, asked => {
    var desk = Desk.new()
    for _ in 0..2 {
      expect desk.ask(asked[0]) is none and desk.next_batch()?.questions == [asked[0]]
    }
  })
}

test "1,024 questions can wait, and at least the last 1,024 answers are remembered" {
  with_questions(3000, asked => {
    var desk = Desk.new()
    for question in asked { _ = desk.ask(question) }

    expect desk.waiting == asked[..1024]
    desk.remember(asked, :refused(:not_found))
    expect asked.last_items(1024).all(question => desk.ask(question) == :refused(:not_found))
    expect desk.ask(asked[0]) is none
  })
}
