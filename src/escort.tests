// Returns the repeats ahead of each of that many packets, which are `gap` apart.
fn repeats_for(edit escort: Escort, packets: Size, gap: Duration, silence: Duration) -> List<Int> {
  List.filled_by(packets, _ => escort.repeats_ahead(escort.last_packet + gap, silence))
}

test "until the first answer, a put leads each of 32 packets, and then about one in 8" {
  var escort = Escort.new(Clock.monotonic())
  expect repeats_for(edit escort, 32, 1ms, silence: 4s).all(repeats => repeats == 1)
  expect 800 < repeats_for(edit escort, 8000, 1ms, silence: 4s).sum() < 1200
}

test "after an answer, puts lead packets only in a long silence, and fewer if those come fast" {
  var escort = Escort.new(Clock.monotonic())
  escort.note_answer()
  (gap, repeats) = each((0ms, 1), (3ms, 3), (1s, 8))
  expect repeats_for(edit escort, 100, gap, silence: 4999ms).sum() == 0
  expect repeats_for(edit escort, 2, gap, silence: 5s) == [repeats, repeats]
}
