// "Show me": the page treads the grapes itself. The band isn't told the meter, and has to work it
// out from the stomps, as it does for anyone.
import ./clock
import ./label
import ./rules/meter { Meter }
import ./rules/step { usual_step }
import ./stomping
import ./vat

const lesson_ms = 24_000.0

// A lesson starts slowly, and each beat goes this much of the way to its dance's own tempo.
const opening_period = 420.0
const rush = 0.04

// A lesson gives up if its timer is later than this, as it may be in a hidden tab.
const tolerable_delay_ms = 250.0

pub var meter: Meter? = none
var ends_at = 0.0

// If a lesson is going on already, it changes step at the end of its bar.
pub fn show(chosen: Meter) {
  if vat.is_last_bar { return }
  @meter = chosen
  @ends_at = clock.now() + lesson_ms
  label.put_away()
  Window.scroll_into_view("stage")
}

pub fn stop() { @meter = none }

task tread {
  run while @meter is not none

  var due = clock.now(), period = opening_period
  while due < @ends_at and @meter is some(meter) {
    for beat in 0..meter.beats {
      if clock.now() - due > tolerable_delay_ms { return stop() }
      if usual_step(meter).foot(beat) is some(foot) { stomping.stomp(foot, clock.now(), :lesson) }
      period += rush * (usual_period(meter) - period)
      due += period
      await sleep(Duration.from_ms((due - clock.now()).to_int_clamped(0, 1000)))
    }
  }

  stop()
}

table usual_period(dance: Meter) -> F64 {
  :two   => 300.0
  :three => 340.0
  :seven => 230.0
}
