// "Uncork": the page treads a bottle's stomps again, and the band follows them as it did before.
import ./cellar { InHand }
import ./sound/speaker { Speaker }
import ./vat

const poll = 20ms

// If the browser still hasn't allowed sound after this many polls, the replay begins without it.
const most_polls = 50

pub data Replay { bottle: InHand, length: F64, began_at: F64? = none, is_stopped: Bool = false }

// It lasts until the closing chord, unless the player takes over.
pub var current: Replay? = none

pub live can_uncork = @current is none and not vat.is_dancing

pub action uncork(bottle: InHand) {
  skip if running

  if not @can_uncork { return }
  tape = bottle.wine.tape() else return
  @current = Replay { bottle, length: F64(tape.length) }
  cellar.put_back()

  // The audio clock may take a moment to start, and the first stomp would be lost or late.
  Speaker.wake()
  for _ in 0..most_polls {
    if Speaker.is_awake() { break }
    await sleep(poll)
  }

  if @current is some(replay) and not replay.is_stopped {
    @current = Replay { ..replay, began_at: vat.perform(tape.treads) }
  }

  while vat.is_dancing { await sleep(poll) }
  @current = none
  cellar.give(bottle)
}

pub fn stop() {
  if edit @current is some(replay) { replay.is_stopped = true }
  vat.end_performance()
}

pub fn give_way() {
  uncork.stop()
  @current = none
}

pub fn Replay.time_gone(self, now: F64) -> F64 {
  (now - (@began_at else return 0.0)).clamp(0.0, @length)
}
