import ../rules/band { Beat }
import ../support/listener { Recorder }

with Speaker = Recorder {}

const unshifted = Timing { origin: 0.0, last_stomp: 0.0 }

fn downbeat(time: F64) -> Beat { Beat { time, period: 400.0, meter: :two } }

test "after a freeze, only the notes that are at most 150 ms late are sounded" {
  cues = [1000.0, 4849.0, 4850.0, 5000.0, 5080.0].map(time => Cue.beat(downbeat(time)))
  sound(cues, unshifted, 5000.0)
  expect Speaker.notes.map(note => note.time) == [4850.0, 5000.0, 5080.0]
}

test "a beat that was slept through still sounds the notes that come later in it" {
  sound([:beat(Beat { ..downbeat(1000.0), players: 3 })], unshifted, 1200.0)
  expect Speaker.notes.map(note => (note.voice, note.time)) == [(:fiddle, 1200.0)]
}

test "a closing chord that was slept through stays silent" {
  sound([:closing_chord(Beat { ..downbeat(1000.0), players: 3 })], unshifted, 60_000.0)
  expect Speaker.notes.is_empty()
}

test "notes go by the page's clock, and none comes before the stomp that showed it was due" {
  cues = [940.0, 1060.0].map(time => Cue.beat(downbeat(time)))
  sound(cues, Timing { origin: 7000.0, last_stomp: 1000.0 }, 7930.0)
  expect Speaker.notes.map(note => note.time) == [8000.0, 8060.0]
}
