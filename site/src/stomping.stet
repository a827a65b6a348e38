// The stomps and bows that are made here and now, by the player or by a lesson. Their times are on
// the page's clock.
import ./clock
import ./label
import ./picture
import ./replay
import ./rules/dance { Dance }
import ./rules/step { Foot, Stomp }
import ./sound/speaker { Speaker }
import ./vat

pub type Stomper = player | lesson

// The sound comes first, and doesn't depend on what the band makes of the stomp.
pub fn stomp(foot: Foot, time: F64, stomper: Stomper) {
  claim Speaker.stomp.calls.size == 1
  claim before Speaker.stomp(sounded) {
    sounded == foot and Speaker.play never called and Speaker.hold never called
  }

  claim hear_live.calls.size == 1
  claim before hear_live(heard, fell) {
    heard == foot and identical(fell, time) and Speaker.stomp called
  }

  // Only the dance itself decides when to start again.
  claim Dance.new never called

  Speaker.stomp(foot)

  // The page may have been frozen, and have a bottle's bow or a closing chord to catch up with.
  present = clock.now()
  replay.catch_up(present)
  vat.commit_to(vat.dance_time(time))

  // After a bow, the player can stamp along without taking anything over.
  if stomper == :player and vat.is_bowing_at(time) { return hear_live(foot, time) }

  // Any other stomp takes over from a replay, and begins a dance if there's none going on.
  replay.give_way(present)
  if not vat.is_dancing { vat.begin(time) }
  hear_live(foot, time)

  // A lesson can't take a dance from the player once the band has joined it.
  if stomper == :player or vat.dance.band is none { vat.set_is_players(stomper == :player) }
  if stomper == :player { label.put_away() }
}

fn hear_live(foot: Foot, time: F64) {
  // The band hears it once, at its time on the dance's clock.
  claim Dance.stomp.calls.size == 1
  claim before Dance.stomp(_, heard) {
    last vat.dance_time(time) returned fell and identical(heard, Stomp { time: F64(fell), foot })
  }

  vat.hear(foot, vat.dance_time(time))
  picture.show_stomp(Stomp { time, foot })
}

pub fn bow(time: F64) {
  vat.commit_to(vat.dance_time(time))
  vat.hear_bow(vat.dance_time(time))
}

// Building the instruments takes a moment, which the first stomp shouldn't have to wait for.
task tune_up { Speaker.tune_up() }
