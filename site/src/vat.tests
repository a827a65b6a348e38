import ./player { Recorder }

with Speaker = Recorder {}

fn downbeat(time: F64) -> Beat { Beat { time, period: 400.0, meter: :two } }

test "after a freeze, only the notes that are at most 150 ms late are sounded" {
  cues = [1000.0, 4849.0, 4850.0, 5000.0, 5080.0].map(time => Cue.beat(downbeat(time)))
  sound(cues, 5000.0)
  expect Speaker.notes.map(note => note.time) == [4850.0, 5000.0, 5080.0]
}

test "a beat that was slept through still sounds the notes that come later in it" {
  sound([:beat(Beat { ..downbeat(1000.0), players: 3 })], 1200.0)
  expect Speaker.notes.map(note => (note.voice, note.time)) == [(:fiddle, 1200.0)]
}

test "a closing chord that was slept through stays silent" {
  sound([:closing_chord(Beat { ..downbeat(1000.0), players: 3 })], 60_000.0)
  expect Speaker.notes.is_empty()
}
