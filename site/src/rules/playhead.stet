// How far a replay has got through its tape. It reads that twice: the band hears the stomps in the
// order that it did before, and the listener hears them in the order that they fell.
import ./step { Stomp }
import ./tape { Bow, Tape, Tread }

pub type Playhead {
  // These are on the dance's clock.
  treads: List<Tread>,
  heard: Int = 0,
  unheard_bow: Bow?,
  // These are on the page's.
  stomps: List<Stomp>,
  sounded: Int = 0,
}

// `origin` is when the first stomp falls, by the page's clock.
pub fn Playhead.new(tape: Tape, origin: F64) -> Playhead {
  stomps = tape.treads
    .filter(tread => not tread.is_silent)
    .sorted_by(tread => tread.time)
    .map(tread => Stomp { time: origin + F64(tread.time), foot: tread.foot })
  Playhead { treads: tape.treads, unheard_bow: tape.bow, stomps }
}

fn Playhead.is_bow_next(self) -> Bool { @unheard_bow?.after == @heard }

// Moves past the bow, if that's what the band hears next and it's due by `until`.
pub fn Playhead.take_bow(edit self, until: Int) -> Bow? {
  if not @is_bow_next() or (try @unheard_bow).time > until { return none }
  @unheard_bow.take()
}

// Does the same for a stomp.
pub fn Playhead.take_tread(edit self, until: Int) -> Tread? {
  tread = try @treads.get(@heard)
  if @is_bow_next() or tread.time > until { return none }
  @heard += 1
  tread
}

pub fn Playhead.next_to_sound(self) -> Stomp? { @stomps.get(@sounded) }

// Moves past the stomps that are due by `until`, and returns those that fall at `from` or later. It
// stops once it has `most` of them.
pub fn Playhead.take_stomps(edit self, from: F64, until: F64, most: Size) -> List<Stomp> {
  first = @sounded + @stomps[@sounded..].partition_point(stomp => stomp.time < from)
  @sounded = first + min(@stomps[first..].partition_point(stomp => stomp.time <= until), most)
  @stomps[first..@sounded]
}
