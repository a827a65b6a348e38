// "Uncork": the page treads a bottle's stomps again, and the band follows them as it did before.
import ./clock
import ./label { InHand }
import ./picture
import ./rules/tape { Tape }
import ./sound/speaker { Speaker }
import ./vat

const poll = 20ms

// If the browser still hasn't allowed sound after this many polls, the replay begins without it.
const most_polls = 50

pub data Replay { bottle: InHand, tape: Tape, is_stopped: Bool = false }

// It lasts until the closing chord and any stamps after it, unless the player takes over.
pub var current: Replay? = none

var began_at: F64? = none

// One replay can follow another with no gap, if that still had stamps to come.
var corks_pulled = 0

// Something else can begin once the chord has come, without waiting for the stamps.
pub live is_before_chord = @current is not none and (@began_at is none or vat.is_dancing)

pub live can_uncork = not @is_before_chord and not vat.is_dancing
pub live can_take_over = @is_before_chord and not vat.is_last_bar

pub live whole_time = F64(@current?.tape.length else 0)
pub live time_gone = (picture.now - (@began_at else picture.now)).clamp(0.0, @whole_time)

pub fn uncork(bottle: InHand) {
  if not @can_uncork { return }
  tape = bottle.wine.tape() else return
  stop()
  @current = Replay { bottle, tape }
  @began_at = none
  @corks_pulled += 1
  label.put_away()
  Speaker.wake()
}

pub fn stop() {
  if edit @current is some(replay) { replay.is_stopped = true }
  vat.end_performance(clock.now())
}

pub fn give_way() { @current = none }

task play {
  run while @current is not none
  restart on @corks_pulled

  // The audio clock may take a moment to start, and the first stomp would be lost or late.
  for _ in 0..most_polls {
    if Speaker.is_awake() { break }
    await sleep(poll)
  }

  replay = @current else return
  if not replay.is_stopped { @began_at = vat.perform(replay.tape) }
  while vat.is_dancing or vat.has_stamps_to_come() { await sleep(poll) }
  @current = none
  label.offer(replay.bottle, :replay, if @began_at is none { none } else { vat.bow_chord() })
}
