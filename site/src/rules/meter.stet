import json { Json }

// The meters that the band knows. Seven is counted 3 + 2 + 2.
pub table Meter | beats: Int | dance: Str {
  two           | 2          | "polka"
  three         | 3          | "waltz"
  seven         | 7          | "kalamatianos"
}

pub Meter is Json

claim Meter.two.beats == 2 and Meter.three.beats == 3 and Meter.seven.beats == 7

// Whether the band leans on this beat of a bar, where the first is 0.
pub table is_accented(meter: Meter, beat: Int) -> Bool {
  _      | 0      => true
  :seven | 3 or 5 => true
  _      | _      => false
}
