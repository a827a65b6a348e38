// Plays some beats, always asking for one meter, and returns the meter that each was played in.
fn play(edit score: Score, count: Int, wanted: Meter) -> Text {
  var meters = ""
  for _ in 0..count {
    score.play_beat(500.0 * F64(score.bars.sum(bar => bar.beats.size)), wanted)
    meters.add("{score.meter().beats}")
  }

  meters
}

test "the bar in which a rival takes the lead isn't one of its two" {
  var score = Score(:three, 0.0)
  score.note_leader(:two)
  expect score.rival() == :two
  expect play(edit score, 10, :two) == "33" + "333" + "333" + "22"
  expect score.rival() is none
}

test "a rival that loses the lead for a moment starts its count again" {
  var score = Score(:two, 0.0)
  score.note_leader(:seven)
  expect play(edit score, 4, :seven) == "2222"
  expect score.bars_led_by(:seven) == 1
  score.note_leader(:two)
  score.note_leader(:seven)
  expect score.bars_led_by(:seven) == 0
  expect play(edit score, 6, :seven) == "2" + "22" + "22" + "7"
}

test "one rival can't use the bars that another has led" {
  var score = Score(:two, 0.0)
  score.note_leader(:three)
  expect play(edit score, 5, :three) == "22222"
  score.note_leader(:seven)
  expect play(edit score, 5, :seven) == "22" + "22" + "7"
}

test "a meter that never led is refused" {
  var score = Score(:two, 0.0)
  expect play(edit score, 8, :three) == "22222222"
}
