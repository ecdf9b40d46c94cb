// These tests time the real client's requests, and then try the escort by itself.
import server/scenarios { start_command, write_file }
import /test/samples { file_of }
import ./fountain { Source }
import ./pretend
import ./scenes { with_server }
import ./wire { Reply, Request }

with scenarios

// ## Repeats on a timer

// Runs the command, and expects about that many of its requests from 1 to 4 seconds and from 6
// to 9.
fn expect_repeats(
  command: Str,
  name_size: Size,
  counts: (Int, Int),
  respond: fn(Request) -> Reply?,
) {
  with_server(() => {
    write_file("mine", file_of(100_000))
    _ = start_command("{command} {"x".repeat(name_size)} --server 127.0.0.1:9001")
    requests = pretend.record(9s, respond).filter(heard => heard.request is not :packet(_))
    for (from, expected) in [(1s, counts.0), (6s, counts.1)] {
      count = requests.count(heard => from <= heard.at < from + 3s)
      expect (count - expected).abs() <= max(expected / 10, 2)
    }
  })
}

const slow_put = "put --from mine --rate 1"
const plain_get = "get --to copy"

test "an unanswered hello goes every 15 ms" {
  expect_repeats(each(slow_put, plain_get), each(1, 200), (200, 200), _ => none)
}

test "after the welcome, a request goes 20 times a second, and a put faster after 5 silent seconds" {
  (command, counts) = each((plain_get, (60, 60)), (slow_put, (63, 222)))
  expect_repeats(command, each(1, 200), counts, request => pretend.welcome_or(none, request))
}

test "while a download's packets come, a long get goes less often" {
  (name_size, count) = each((1, 60), (200, 13))
  source = Source.new(file_of(100_000))
  packet = Reply.packet(source.manifest, source.packet(0))
  expect_repeats(
    plain_get,
    name_size,
    (count, count),
    request => pretend.welcome_or(packet, request),
  )
}

test "a long put goes less often while packets are missing, and not once none is" {
  (name_size, missing, count) = each((1, 98, 48), (200, 98, 12), (200, 0, 60))
  progress = Reply.progress(missing)
  expect_repeats(
    slow_put,
    name_size,
    (count, count),
    request => pretend.welcome_or(progress, request),
  )
}

test "an unanswered question goes at 2,000 bytes a second, and every 15 ms after 5 seconds" {
  (name_size, counts) = each((1, (96, 200)), (200, (23, 200)))
  expect_repeats("info", name_size, counts, _ => none)
}

test "an unanswered info is never more than 5 seconds behind a question every 15 ms" {
  with_server(() => {
    _ = start_command("info {"x".repeat(each(1, 200))} --server 127.0.0.1:9001")
    times = pretend.record(31s, _ => none).map(heard => heard.at)
    expect times.size >= 25s / 15ms
    for at, time in times { expect time <= 5s + 15ms * at }
  })
}

// ## Repeats ahead of packets

// Returns the repeats ahead of each of that many packets, which are `gap` apart.
fn Escort.repeats_for(
  edit self,
  schedule: Schedule,
  packets: Size,
  gap: Duration,
  silence: Duration,
) -> List<Int> {
  List.filled_by(packets, _ => @lead_packet(schedule, silence, @last_packet + gap))
}

test "until the first answer, a put leads each of 32 packets, and then about one in 8" {
  var escort = Escort.new(Clock.monotonic())
  expect escort.repeats_for(Schedule.new(), 32, 1ms, silence: 4s).all(repeats => repeats == 1)
  expect 800 < escort.repeats_for(Schedule.new(), 8000, 1ms, silence: 4s).sum() < 1200
}

test "after an answer, puts lead packets only in a long silence, and fewer if those come fast" {
  var escort = Escort.new(Clock.monotonic()), schedule = Schedule.new()
  schedule.note_reply(:progress(each(0, 1)))
  (gap, repeats) = each((0ms, 1), (3ms, 3), (1s, 8))
  expect escort.repeats_for(schedule, 100, gap, silence: 4999ms).sum() == 0
  expect escort.repeats_for(schedule, 2, gap, silence: 5s) == [repeats, repeats]
}
