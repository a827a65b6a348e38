// What each neighbor plays on a beat.
import ../rules/band { Beat, Cue }
import ../rules/lineup { Neighbor }
import ../rules/meter { is_accented }
import ./tunes { measure }

// A tambourine has two voices: its skin and its jingles.
pub type Voice = bass | skin | jingles | fiddle

pub data Note {
  voice: Voice,
  time: F64,
  length: F64,
  loudness: F64,
  // A MIDI number, and how many semitones the note sags by before it ends.
  pitch: Int = 0,
  sag: F64 = 0.0,
}

// One part of a held chord. It has no length, since nobody knows how long a wait will be.
pub data Tone { player: Neighbor, pitch: Int }

// If the beats are quicker than this, the band leaves out the notes between them.
const quickest_divided_beat = 260.0

pub fn notes(cue: Cue) -> List<Note> {
  // No beat is silent, so a bar that's whole in the score is whole to a listener.
  claim result.first() is some(note) and note.voice == :bass and note.loudness >= 0.3

  // After a bow, all of the chord begins at once and in tune, so no tambourine is dropped.
  claim if cue is :closing_chord(chord) and chord.is_after_bow {
    every note in result { identical(note.time, chord.time) and note.sag == 0.0 }
  }

  match cue {
    :beat(beat) => players(beat)
      .flat_map(player => part(player, beat).map(note => fumbled(note, player, beat.stumble)))
    :closing_chord(beat) if beat.is_after_bow =>
      players(beat).flat_map(player => flourish(player, beat))
    :closing_chord(beat) => players(beat).flat_map(player => last_word(player, beat))
  }
}

// They stay on the chord of the bar that has just ended, and the tambourine shimmers.
pub fn held_chord(last: Beat) -> List<Tone> {
  chord = measure(last.meter, last.bar).chord
  players(last).flat_map(player => {
    intervals: List<Int> = match player {
      :bassist => [0, 7, 12 + chord.third]
      :drummer => [0]
      :fiddler => [19, 24]
    }

    intervals.map(interval => Tone { player, pitch: chord.root + interval })
  })
}

fn players(beat: Beat) -> List<Neighbor> {
  claim result.first() == :bassist

  Neighbor.all.filter(neighbor => neighbor.is_among(beat.players))
}

fn part(player: Neighbor, beat: Beat) -> List<Note> {
  match player {
    :bassist => bass_part(beat)
    :drummer => tambourine_part(beat)
    :fiddler => fiddle_part(beat)
  }
}

// The bass goes "oom" under the accents, and plucks two high strings for each "pah".
fn bass_part(beat: Beat) -> List<Note> {
  claim result.size > 0
  claim every note in result {
    note.voice == :bass and note.loudness >= 0.3 and identical(note.time, beat.time)
  }

  chord = measure(beat.meter, beat.bar).chord
  if is_accented(beat.meter, beat.place) {
    is_same_chord = beat.bar % 2 == 1 and measure(beat.meter, beat.bar - 1).chord == chord
    takes_fifth = if beat.meter == :seven { beat.place == 3 } else { is_same_chord }
    pitch = if takes_fifth { chord.root - 5 } else { chord.root }
    return [Note { voice: :bass, time: beat.time, length: 1.8 * beat.period, loudness: 1.0, pitch }]
  }

  pah = Note { voice: :bass, time: beat.time, length: min(beat.period, 300.0), loudness: 0.35 }
  [7, 12 + chord.third].map(interval => Note { ..pah, pitch: chord.root + interval })
}

fn tambourine_part(beat: Beat) -> List<Note> {
  shake = Note { voice: :jingles, time: beat.time, length: 160.0, loudness: 0.7 }
  var found: List<Note> = [shake]
  if is_accented(beat.meter, beat.place) {
    found = [
      Note { ..shake, voice: :skin, loudness: 1.0 },
      Note { ..shake, length: 280.0, loudness: 1.0 },
    ]
  } else if beat.period >= quickest_divided_beat {
    found.push(Note { ..shake, time: beat.time + beat.period / 2.0, loudness: 0.4 })
  }

  found
}

fn fiddle_part(beat: Beat) -> List<Note> {
  written = measure(beat.meter, beat.bar)
  pitches = written.melody[beat.place]
  count = if beat.period < quickest_divided_beat { min(pitches.size, 1) } else { pitches.size }
  later = written.melody[beat.place + 1..]
  held_beats = later.find_where(next => not next.is_empty()) else later.size

  var found = List<Note>()
  for i in 0..count {
    slot = beat.period / F64(count)
    length = if i == count - 1 { slot + F64(held_beats) * beat.period } else { slot }
    loudness = if i == 0 and is_accented(beat.meter, beat.place) { 1.0 } else { 0.8 }
    time = beat.time + F64(i) * slot
    found.push(Note { voice: :fiddle, time, length, loudness, pitch: pitches[i] })
  }

  // Once he has warmed up, the fiddler catches a second string on each downbeat.
  if beat.place == 0 and beat.bar >= 8 {
    found.push(Note {
      ..found[0],
      loudness: 0.45,
      pitch: written.chord.root + 12 + written.chord.third,
    })
  }

  found
}

// In a stumble the players drift apart, and their notes go further and further flat.
fn fumbled(note: Note, player: Neighbor, stumble: Int) -> Note {
  mess = F64(min(stumble, 5))
  Note { ..note, time: note.time + 16.0 * mess * F64(Int(player)), sag: 0.5 * mess }
}

// A neighbor's part in the closing chord, which is the one that the tune begins on. After a bow,
// they all strike it together.
fn flourish(player: Neighbor, beat: Beat) -> List<Note> {
  home = measure(beat.meter, 0).chord
  note = Note { voice: :bass, time: beat.time, length: 1400.0, loudness: 1.0, pitch: home.root }
  match player {
    :bassist => [note]
    :drummer => [
      Note { voice: :skin, time: beat.time, length: 160.0, loudness: 1.0 },
      Note { voice: :jingles, time: beat.time, length: 900.0, loudness: 1.0 },
    ]
    :fiddler => [12 + home.third, 24].map(interval => {
      Note { ..note, voice: :fiddle, loudness: 0.7, pitch: home.root + interval }
    })
  }
}

// After a stumble, the fiddler reaches that chord late, and then the tambourine is dropped.
fn last_word(player: Neighbor, beat: Beat) -> List<Note> {
  match player {
    :bassist => flourish(player, beat)
    :fiddler => flourish(player, Beat { ..beat, time: beat.time + 130.0 })
    :drummer => [(420.0, 1.0), (640.0, 0.7), (790.0, 0.5), (890.0, 0.3), (950.0, 0.2)].map(
      ((delay, loudness)) => {
        Note { voice: :jingles, time: beat.time + delay, length: 250.0, loudness }
      }
    )
  }
}
