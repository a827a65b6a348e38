import ./tape { even_tape, with_bow }

fn times(stomps: [Stomp]) -> List<F64> { stomps.map(stomp => stomp.time) }

test "the band hears each stomp once it's due, and none overtakes the bow" {
  tape = Tape { ..even_tape(3), bow: Bow { after: 2, time: 900, committed: 900 } }
  var playhead = Playhead(tape, 5000.0)
  expect playhead.take_bow(9000) is none and playhead.take_tread(399)?.time == 0
  expect playhead.take_tread(399) is none and playhead.take_tread(400)?.time == 400
  expect playhead.take_bow(899) is none and playhead.take_tread(899) is none
  expect playhead.take_bow(900) == tape.bow and playhead.take_bow(900) is none
  expect playhead.take_tread(900)?.time == 800 and playhead.take_tread(9000) is none
}

test "a bow after the last stomp is still heard" {
  var playhead = Playhead(with_bow(even_tape(1), 1), 0.0)
  expect playhead.take_tread(400) is not none and playhead.take_bow(400) is not none
}

test "stomps sound in the order that they fell, and a silent one doesn't" {
  var tape = even_tape(4)
  tape.treads.swap(1, 2)
  tape.treads[3].is_silent = true
  var playhead = Playhead(tape, 5000.0)
  expect times(playhead.take_stomps(0.0, 9000.0, 32)) == [5000.0, 5400.0, 5800.0]
  expect playhead.next_to_sound() is none
}

test "stomps that are too late are skipped, and the rest come a batch at a time" {
  var playhead = Playhead(even_tape(6), 0.0)
  expect times(playhead.take_stomps(400.0, 1600.0, 3)) == [400.0, 800.0, 1200.0]
  expect times(playhead.take_stomps(400.0, 1600.0, 3)) == [1600.0]
  expect playhead.next_to_sound()?.time == 2000.0
}
