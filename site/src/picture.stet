// What the scene and the ribbon are drawn from. All of its times are on the page's clock.
import ./rules/band { Beat }
import ./rules/step { Stomp }
import ./rules/trail { Hold, Trail }

pub var trail = Trail {}

// The time of the frame that's being drawn.
pub var now = 0.0

pub fn show_stomp(stomp: Stomp) {
  @now = max(@now, stomp.time)
  @trail.stomps.push(stomp)
}

// A bottle's stomp is known ahead, and isn't shown until it falls.
pub fn expect_stomp(stomp: Stomp) { @trail.coming.push(stomp) }

// Forgets those that haven't fallen yet.
pub fn call_off_stomps(present: F64) {
  @trail.move_to(present)
  @trail.coming.clear()
  @now = max(@now, present)
}

pub fn show_beat(beat: Beat) { @trail.beats.push(beat) }

pub fn show_hold(hold: Hold) { @trail.note_hold(hold) }

pub fn show_closing_chord(chord: Beat) { @trail.closing_chord = chord }

// Once the trail has faded there's nothing left to move, and the page rests.
task animate {
  run while not @trail.is_empty()

  loop {
    frame = await Window.next_frame()
    @now = max(@now, frame)
    @trail.move_to(@now)
  }
}
