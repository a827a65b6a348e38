// The last few seconds of stomps and beats, which is all that the pictures need.
import ./band { Beat }
import ./step { Stomp }

pub const memory_ms = 6000.0

pub data Trail { stomps: List<Stomp> = [], beats: List<Beat> = [] }

pub fn Trail.is_empty(self) -> Bool { @stomps.is_empty() and @beats.is_empty() }

pub fn Trail.forget(edit self, now: F64) {
  @stomps.retain(stomp => now - stomp.time < memory_ms)
  @beats.retain(beat => now - beat.time < memory_ms)
}

// The band plans ahead, so this isn't always its newest beat.
pub fn Trail.sounding(self, now: F64) -> Beat? { @beats.last_where(beat => beat.time <= now) }
