// The dance steps that the band can recognize.
import ./meter { Meter }

pub type Foot = heavy | light

// All times are in milliseconds.
pub data Stomp { time: F64, foot: Foot }

// A pattern has a mark for each beat: H for the heavy foot, l for the light one, and a dot for a
// rest. `odds` says how often the band expects to meet the step.
pub table Step | meter: Meter | pattern: Str     | odds: F64 {
  polka        | :two         | "Hl"             | 0.30
  stroll       | :two         | "Hlll"           | 0.04
  stamp        | :two         | "HHll"           | 0.01
  anthem       | :two         | "HHl."           | 0.01
  gallop       | :two         | "H.ll"           | 0.01
  chasse       | :two         | "Hll."           | 0.02
  march        | :two         | "HH"             | 0.03
  tiptoe       | :two         | "ll"             | 0.03
  waltz        | :three       | "Hll"            | 0.28
  glide        | :three       | "Hlllll"         | 0.01
  mazurka      | :three       | "HHl"            | 0.02
  skip         | :three       | "H.l"            | 0.03
  snap         | :three       | "Hl."            | 0.01
  hobble       | :three       | "H.H"            | 0.01
  hop          | :three       | "l.l"            | 0.01
  circle       | :seven       | "HllHlHl"        | 0.18
  count        | :seven       | "Hllllll"        | 0.04
  promenade    | :seven       | "HllHlll"        | 0.02
  curtsy       | :seven       | "HllllHl"        | 0.01
  limp         | :seven       | "H..l.l."        | 0.03
  rachenitsa   | :seven       | "l..H.l."        | 0.02
  trudge       | :seven       | "H..H.H."        | 0.01
  patter       | :seven       | "l..l.l."        | 0.01
  amble        | :seven       | "H..l.H.l..H.l." | 0.01
}

// Every step fills a whole number of bars.
claim every step: Step {
  step.pattern.size > 0 and step.pattern.size % step.meter.beats == 0
}

// The step that the page teaches for a meter.
pub table usual_step(meter: Meter) -> Step {
  :two   => :polka
  :three => :waltz
  :seven => :circle
}

// The foot that falls on a beat, or none for a rest. The pattern repeats in both directions.
pub fn Step.foot(self, beat: Int) -> Foot? {
  match @pattern[beat.floor_mod(@pattern.size)] {
    'H' => :heavy
    'l' => :light
    else => none
  }
}

// How many beats it is from this one to the next stomp.
pub fn Step.gap_after(self, beat: Int) -> Int {
  var gap = 1
  while @foot(beat + gap) is none { gap += 1 }
  gap
}

// Even stomps on one foot give a tempo, but say nothing about the meter. It takes the other foot,
// or a rest, to show where a bar begins.
pub fn Step.has_accents(self) -> Bool { @pattern.bytes.any(mark => mark != @pattern[0]) }
