// Stomps for the tests of the rules, which need no page.
import random
import ../rules/ear { Ear }
import ../rules/step { Foot, Stomp }

// Turns marks such as "Hll H.l" into stomps, the first of them at time 0. A dot is a beat with no
// stomp, and spaces are only for the reader. Each beat is `rush` times as long as the one before,
// and each stomp misses its beat by about `wobble` milliseconds.
pub fn stomps(
  marks: Str,
  period: F64 = 400.0,
  rush: F64 = 1.0,
  wobble: F64 = 0.0,
  seed: Int = 0,
) -> List<Stomp> {
  var rng = random.new(seed), found = List<Stomp>(), time = 0.0, length = period
  for mark in marks.replace(" ", "").bytes {
    foot: Foot = if mark == 'H' { :heavy } else { :light }
    if mark != '.' {
      found.push(Stomp { time: time + wobble * rng.normal(), foot })
    }

    time += length
    length *= rush
  }

  found
}

// Stomps with no beat or pattern at all.
pub fn flailing(count: Int, seed: Int) -> List<Stomp> {
  var rng = random.new(seed), found = List<Stomp>(), time = 0.0
  for _ in 0..count {
    found.push(Stomp { time, foot: if rng.chance(0.5) { :heavy } else { :light } })
    time += 100.0 + 800.0 * rng.float()
  }

  found
}

pub fn delayed(original: [Stomp], delay: F64) -> List<Stomp> {
  original.map(stomp => Stomp { ..stomp, time: stomp.time + delay })
}

pub fn ear_after(heard: [Stomp]) -> Ear {
  var ear = Ear()
  for stomp in heard { ear.hear(stomp) }
  ear
}
