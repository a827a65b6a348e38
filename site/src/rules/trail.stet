// The last few seconds of stomps and beats, which is all that the pictures need.
import ./band { Beat }
import ./meter { Meter }
import ./step { Stomp }

pub const memory_ms = 6000.0
const closing_chord_ms = 1800.0

// A chord that was held between bars, as far as it has got.
pub data Hold { meter: Meter, from: F64, to: F64 }

pub data Trail {
  stomps: List<Stomp> = [],
  // A bottle's stomps are known a moment before they fall.
  coming: List<Stomp> = [],
  beats: List<Beat> = [],
  holds: List<Hold> = [],
  closing_chord: Beat? = none,
}

pub fn Trail.is_empty(self) -> Bool {
  @stomps.is_empty()
    and @coming.is_empty()
    and @beats.is_empty()
    and @holds.is_empty()
    and @closing_chord is none
}

// Adds a hold, or brings the last one up to date if it's the same.
pub fn Trail.note_hold(edit self, hold: Hold) {
  if @holds.last()?.from == hold.from { _ = @holds.pop() }
  @holds.push(hold)
}

pub fn Trail.move_to(edit self, now: F64) {
  @stomps.extend(@coming.filter(stomp => stomp.time <= now))
  @coming.retain(stomp => stomp.time > now)
  @stomps.retain(stomp => now - stomp.time < memory_ms)
  @beats.retain(beat => now - beat.time < memory_ms)
  @holds.retain(hold => now - hold.to < memory_ms)
  if @closing_chord is some(chord) and now - chord.time > closing_chord_ms { @closing_chord = none }
}

// The band plans ahead, so this isn't always its newest beat.
pub fn Trail.sounding(self, now: F64) -> Beat? { @beats.last_where(beat => beat.time <= now) }
