// Returns the repeats ahead of each of that many packets, which are `gap` apart.
fn Escort.repeats_for(
  edit self,
  schedule: Schedule,
  packets: Size,
  gap: Duration,
  silence: Duration,
) -> List<Int> {
  List.filled_by(packets, _ => @lead_packet(schedule, silence, @last_packet + gap))
}

test "until the first answer, a put leads each of 32 packets, and then about one in 8" {
  var escort = Escort.new(Clock.monotonic())
  expect escort.repeats_for(Schedule.new(), 32, 1ms, silence: 4s).all(repeats => repeats == 1)
  expect 800 < escort.repeats_for(Schedule.new(), 8000, 1ms, silence: 4s).sum() < 1200
}

test "after an answer, puts lead packets only in a long silence, and fewer if those come fast" {
  var escort = Escort.new(Clock.monotonic()), schedule = Schedule.new()
  schedule.note_reply(:progress(each(0, 1)))
  (gap, repeats) = each((0ms, 1), (3ms, 3), (1s, 8))
  expect escort.repeats_for(schedule, 100, gap, silence: 4999ms).sum() == 0
  expect escort.repeats_for(schedule, 2, gap, silence: 5s) == [repeats, repeats]
}
