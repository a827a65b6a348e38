import ../rules/meter { Meter }

fn full_band(meter: Meter, bar: Int, place: Int) -> Beat {
  Beat { time: 1000.0, period: 400.0, meter, bar, place, players: 3 }
}

// The time, length and pitch of one voice's notes.
fn heard(beat: Beat, voice: Voice) -> List<(F64, F64, Int)> {
  notes(:beat(beat))
    .filter(note => note.voice == voice)
    .map(note => (note.time, note.length, note.pitch))
}

test "only those who have climbed in are heard" {
  beat = Beat { ..full_band(:two, 0, 0), players: each(1, 2, 3), is_after_bow: each(false, true) }
  voices = notes(each(Cue.beat(beat), Cue.closing_chord(beat))).map(note => note.voice)
  expect voices.has(:bass)
  expect voices.has(:jingles) == (beat.players >= 2)
  expect voices.has(:fiddle) == (beat.players == 3)
}

test "the bass marks every beat of every tune, and no note strays into another beat" {
  (meter, players) = (each(Meter.two, Meter.three, Meter.seven), each(1, 2, 3))
  period = each(120.0, 400.0, 1500.0)
  for bar in 0..32 {
    for place in 0..meter.beats {
      played = notes(:beat(Beat { time: 1000.0, period, meter, bar, place, players }))
      expect played.any(
        note => note.voice == :bass and note.time == 1000.0 and note.length >= 120.0
      )
      expect played.all(note => 1000.0 <= note.time < 1000.0 + period)
    }
  }
}

test "the tambourine marks seven as three, two and two" {
  struck = [0, 1, 2, 3, 4, 5, 6].filter(place => heard(full_band(:seven, 0, place), :skin).size > 0)
  expect struck == [0, 3, 5]
}

test "the bass plays oom, pah, pah in a waltz" {
  pitches = [0, 1, 2].map(place => heard(full_band(:three, 0, place), :bass).map(note => note.2))
  expect pitches == [[50], [57, 65], [57, 65]]
}

test "the fiddle divides a beat, unless the dance is too quick for that" {
  beat = full_band(:two, 0, 0)
  expect heard(beat, :fiddle) == [(1000.0, 200.0, 69), (1200.0, 200.0, 74)]
  expect heard(Beat { ..beat, period: 200.0 }, :fiddle) == [(1000.0, 200.0, 69)]
}

test "a held note lasts through the beats after it" {
  expect heard(full_band(:three, 3, 0), :fiddle) == [(1000.0, 1200.0, 81)]
  expect heard(full_band(:three, 3, 1), :fiddle).is_empty()
}

test "a steady band is together and in tune, and a stumbling one is neither" {
  beat = full_band(:three, 0, 0)
  expect notes(:beat(beat)).all(note => note.time == 1000.0 and note.sag == 0.0)
  stumbled = notes(:beat(Beat { ..beat, stumble: 2 }))
  expect stumbled.map(note => note.time) == [1000.0, 1032.0, 1032.0, 1064.0]
  expect stumbled.all(note => note.sag == 1.0)
}

test "after a bow, they strike the tune's home chord together and in tune" {
  (meter, third) = each((Meter.two, 66), (Meter.three, 65))
  chord = notes(:closing_chord(Beat { ..full_band(meter, 2, 1), is_after_bow: true }))
  expect chord.map(note => (note.voice, note.pitch))
    == [(:bass, 50), (:skin, 0), (:jingles, 0), (:fiddle, third), (:fiddle, 74)]
  expect chord.all(note => note.time == 1000.0 and note.sag == 0.0)
}

test "after a stumble, the fiddler is late for the same chord, and the tambourine is dropped" {
  chord = notes(:closing_chord(full_band(:three, 2, 1)))
  expect chord.filter(note => note.voice != :jingles).map(note => (note.time, note.pitch))
    == [(1000.0, 50), (1130.0, 65), (1130.0, 74)]
  expect chord.filter(note => note.voice == :jingles).map(note => note.time)
    == [1420.0, 1640.0, 1790.0, 1890.0, 1950.0]
}

test "those who are in the vat hold the last bar's chord, which here is G minor" {
  players = each(1, 2, 3)
  chord = held_chord(Beat { ..full_band(:three, 2, 2), players })
  pitches =
    Neighbor.all.map(player => chord.filter(tone => tone.player == player).map(tone => tone.pitch))
  expect pitches[0] == [43, 50, 58]
  expect pitches[1].size == if players >= 2 { 1 } else { 0 }
  expect if players == 3 { pitches[2] == [62, 67] } else { pitches[2].is_empty() }
}
