// A tune for each meter. They're all in D, so the band can turn from one to another at any bar
// line.
import ../rules/meter { Meter }

// Pitches are MIDI numbers, and `third` is in semitones above the root.
pub table Chord | root: Int | third: Int {
  d_major       | 50        | 4
  d_minor       | 50        | 3
  f_major       | 53        | 4
  g_major       | 43        | 4
  g_minor       | 43        | 3
  a_major       | 45        | 4
  c_minor       | 48        | 3
}

// The melody has the pitches that share each beat. A beat with none holds the note before it.
pub data Measure { chord: Chord, melody: List<List<Int>> }

const polka: List<Measure> = [
  written(:d_major, "A4,D5 F#5,D5"),
  written(:d_major, "A5 F#5,A5"),
  written(:a_major, "G5,E5 C#5,E5"),
  written(:a_major, "A5 G5"),
  written(:a_major, "A4,C#5 E5,C#5"),
  written(:a_major, "G5 E5,G5"),
  written(:d_major, "F#5,E5 D5,F#5"),
  written(:d_major, "A5 -"),
  written(:g_major, "B5,A5 G5,A5"),
  written(:g_major, "B5 G5,B5"),
  written(:d_major, "A5,G5 F#5,G5"),
  written(:d_major, "A5 F#5,D5"),
  written(:a_major, "E5,F#5 G5,E5"),
  written(:a_major, "C#5,B4 A4,C#5"),
  written(:d_major, "D5,F#5 A5,F#5"),
  written(:d_major, "D5 -"),
]

const waltz: List<Measure> = [
  written(:d_minor, "A4 D5 E5"),
  written(:d_minor, "F5 - E5,D5"),
  written(:g_minor, "G5 Bb5 A5,G5"),
  written(:d_minor, "A5 - -"),
  written(:g_minor, "G5 Bb5 G5"),
  written(:d_minor, "F5 A5 F5,D5"),
  written(:a_major, "E5 C#5,D5 E5,F5"),
  written(:a_major, "E5 - A4"),
  written(:d_minor, "D5 F5 A5"),
  written(:d_minor, "D6 - C6"),
  written(:g_minor, "Bb5 A5 G5,Bb5"),
  written(:f_major, "A5 - F5"),
  written(:g_minor, "G5 Bb5,A5 G5"),
  written(:d_minor, "F5 E5 D5"),
  written(:a_major, "E5 A4 C#5"),
  written(:d_minor, "D5 - -"),
]

const kalamatianos: List<Measure> = [
  written(:d_major, "D5 - Eb5 F#5 G5 A5 -"),
  written(:d_major, "A5 Bb5,A5 G5 A5 - F#5 -"),
  written(:g_minor, "G5 - A5 Bb5 A5 G5 F#5,G5"),
  written(:d_major, "A5 - - F#5 G5 A5 -"),
  written(:c_minor, "C6 - Bb5 A5,Bb5 A5 G5 -"),
  written(:g_minor, "Bb5 - A5 G5,A5 G5 F#5 G5"),
  written(:c_minor, "Eb5 F#5 G5 F#5 Eb5 C5 Eb5"),
  written(:d_major, "D5 - - A4 - D5 -"),
  written(:g_minor, "G4 Bb4 D5 G5 - D5 -"),
  written(:c_minor, "Eb5 D5 C5 Eb5 - G5 -"),
  written(:c_minor, "G5 F#5,G5 Eb5 D5 C5 D5 Eb5"),
  written(:d_major, "D5 - F#5,Eb5 D5 - A4 -"),
]

// The tunes go round for as long as the dance does.
pub fn measure(meter: Meter, bar: Int) -> Measure {
  match meter {
    :two => polka[bar % polka.size]
    :three => waltz[bar % waltz.size]
    :seven => kalamatianos[bar % kalamatianos.size]
  }
}

fn written(chord: Chord, beats: Str) -> Measure {
  var melody = List<List<Int>>()
  for beat in beats.split(' ') {
    melody.push(if beat == "-" { [] } else { beat.split(',').list().map(name => pitch(name)) })
  }

  Measure { chord, melody }
}

fn pitch(name: Str) -> Int {
  letter = "C D EF G A B".find(name[0]) else panic("a note begins with its letter")
  octave = name[name.size - 1].to_digit(10) else panic("a note ends with its octave")
  accidental = if name.has('#') { 1 } else if name.has('b') { -1 } else { 0 }
  12 * (Int(octave) + 1) + letter + accidental
}

expect ["C4", "A4", "F#5", "Bb4"].map(name => pitch(name)) == [60, 69, 78, 70]

test "every measure has its meter's number of beats, and begins with a note" {
  meter = each(Meter.two, Meter.three, Meter.seven)
  melody = measure(meter, each(0..48)).melody
  expect melody.size == meter.beats and not melody[0].is_empty()
}
