// The label's place over the vat. It holds one thing at a time, and this file decides which.
import ./clock
import ./rules/wine { Wine }

// A label would hide a bow, so it comes this long after the chord, when everyone is up again.
const bowing_ms = 1500.0

// `place` is where it was on the shelf when it was picked up.
pub data InHand { wine: Wine, place: Int = 0, is_gift: Bool = false }

type Contents =
  | nothing
  | bottle(InHand)
  // The message about a link that couldn't be read.
  | breakage
  // From a bow, the place is saved for that dance's label, until anything else is done with it.
  | reserved
  | due(bottle: InHand, time: F64)

var contents = Contents.nothing

pub live in_hand: InHand? = if @contents is :bottle(bottle) { bottle } else { none }
pub live is_gift_up = @contents is :bottle(bottle) and bottle.is_gift
pub live is_broken = @contents is :breakage
pub live is_up = @contents is :bottle(_) | :breakage

// The label is shown over the vat, which on a small screen is far above the shelf.
pub fn pick_up(bottle: InHand) {
  @contents = :bottle(bottle)
  Window.scroll_into_view("stage")
}

pub fn report_breakage() {
  @contents = :breakage
  Window.scroll_into_view("stage")
}

// This also calls off a label that's on its way.
pub fn put_away() { @contents = :nothing }

pub fn reserve_for_bow() {
  if not @is_up { @contents = :reserved }
}

pub type Source = own_dance | replay

// Decides whether a bottle's label comes up, now that its dance has ended. If that was with a bow,
// `bow_chord` is the time of its chord.
pub fn offer(bottle: InHand, source: Source, bow_chord: F64?) {
  match bow_chord {
    // A bow's label never takes the place of anything.
    some(chord) => if @contents is :reserved { @contents = :due(bottle, chord + bowing_ms) }
    // Any other comes at once, and only a replay's leaves a gift's up.
    none => if source == :own_dance or not @is_gift_up { @contents = :bottle(bottle) }
  }
}

task show_when_due {
  run while @contents is :due(bottle, time)

  await sleep(clock.time_until(time))
  @contents = :bottle(bottle)
}
