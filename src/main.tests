// These tests are of the command line: what it takes and prints, and how a server starts and ends.
import server/scenarios {
  CommandResult, checkpoint, read_file_bytes, run_command, send_sigterm, start_command, write_file,
}
import /test/samples { get_request, song }
import ./pretend
import ./scenes { Caller, direct, server_arguments, with_server }

with scenarios

test "a put of a file that can't be sent says why, and sends nothing" {
  with_server(() => {
    pretend.listen()
    write_file("dir/f", "x")
    write_file("large", List.filled((16 << 20) + 1, u8(0)))
    for (from, why) in [
      ("none", "no such file or folder"),
      ("dir", "it's a folder"),
      ("large", "it's too large"),
    ] {
      expect run_command("put a --from {from} --server 127.0.0.1:9001")
        == CommandResult { exit_code: 1, stderr: "error: \"{from}\": {why}\n" }
      expect pretend.hears_nothing()
    }
  })
}

test "an empty file is reported as no blocks, and its download takes one packet" {
  with_server(() => {
    expect run_command("put empty --from empty {direct}") == CommandResult {
      stdout: "stored empty: 0 blocks (0 peeled, 0 by elimination), extra packets: 0\n",
    }

    expect run_command("get empty --to copy {direct}") == CommandResult {
      stdout: "received empty: 0 blocks (0 peeled, 0 by elimination), extra packets: 1\n",
    }
  })
}

test "a second server on the same port fails, and the first still answers" {
  with_server(() => {
    second = run_command(server_arguments.join(" "))
    expect second.exit_code == 1 and second.stdout.is_empty()
    expect second.stderr.ends_with("the address is already in use\n")
    expect Caller.new("ann").ask(get_request("song")) is some(:packet(_, _))
  })
}

test "a server makes its folder if that's missing" {
  with_server(() => {
    _ = start_command("serve --listen 0.0.0.0:8091 --root new")
    expect run_command("put song --from mine --server 127.0.0.1:8091").exit_code == 0
    expect read_file_bytes("new/song") == song()
  })
}

test "a server whose root is a plain file fails" {
  with_server(() => {
    write_file("hello", "hello")
    expect run_command("serve --listen 0.0.0.0:8091 --root hello")
      == CommandResult { exit_code: 1, stderr: "error: \"hello\": it isn't a folder\n" }
  })
}

test "SIGTERM doesn't wait for a download" {
  with_server(() => {
    expect Caller.new("ann").ask(get_request("song")) is some(:packet(_, _))
    since = checkpoint()
    send_sigterm()
    expect since.exit_codes() == [0] and checkpoint().at - since.at < 1000
  })
}
