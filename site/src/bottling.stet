// Fills a bottle with the player's dance once that has ended. After a bow, it first waits for any
// stamps.
import ./cellar
import ./clock
import ./label { InHand }
import ./rules/band { Beat }
import ./rules/dance { stamping_ms }
import ./rules/wine
import ./vat

// A busy page may hear of the last stamp late, so a bottle waits this much longer for it.
const late_key_ms = 50.0

// The time of the closing chord, while the dance in the vat is waiting to be bottled.
var unbottled: F64? = none

pub fn fill_after(chord: Beat) {
  @unbottled = chord.time
  if not chord.is_after_bow { fill_now() }
}

// This does nothing unless a dance is waiting.
pub fn fill_now() {
  chord = @unbottled.take() else return
  band = vat.dance.band else panic("only a band has a closing chord")
  filled = wine.bottle(band, vat.tape_until(chord))
  cellar.queue_for_shelf(filled)
  label.offer(InHand { wine: filled }, :own_dance, vat.bow_chord())
}

task wait_for_stamps {
  run while @unbottled is some(chord)

  await sleep(clock.time_until(chord + (stamping_ms + late_key_ms)))
  fill_now()
}

// A page that's closed or put out of sight may never run again, so it can't wait. The first of
// these events leaves the most time to save, but a phone may send only the last.
task fill_on_leaving {
  run while @unbottled is not none

  await Window.wait_for(["beforeunload", "pagehide", "visibilitychange"])
  fill_now()
}
