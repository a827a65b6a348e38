// "Uncork": the page treads a bottle's stomps again, and the band follows them as it did before.
import ./clock
import ./label { InHand }
import ./picture
import ./rules/playhead { Playhead }
import ./rules/tape { Tape }
import ./sound/conductor { stale_ms }
import ./sound/speaker { Speaker }
import ./vat { lookahead_ms }

const poll = 20ms

// If the browser still hasn't allowed sound after this many polls, the replay begins without it.
const most_polls = 50

// A bottle's stomps are dealt with this many to a tick, so that neither a long freeze nor a link
// that was made by hand can hang the page.
const batch_size = 32

type Progress =
  // For the browser to allow sound.
  | waiting(Tape)
  | stopped_while_waiting
  | playing(Playhead)
  // The band goes on to its closing chord, with no more of the bottle's stomps.
  | stopped

// `length` is the time of the closing chord, from the first stomp.
data Replay { bottle: InHand, length: F64, progress: Progress }

// It lasts until the closing chord and any stamps after it, unless it has to give way.
var current: Replay? = none

pub live uncorked = @current?.bottle
pub live is_stopped = @current?.progress is some(:stopped_while_waiting | :stopped)
live has_begun = @current?.progress is some(:playing(_) | :stopped)

// Something else can begin once the chord has come, without waiting for the stamps.
pub live is_before_chord = @current is not none and (not @has_begun or vat.is_dancing)

pub live can_uncork = not @is_before_chord and not vat.is_dancing
pub live can_take_over = @is_before_chord and not vat.is_last_bar

pub live whole_time = @current?.length else 0.0

pub live time_gone =
  (if @has_begun { picture.now - vat.origin } else { 0.0 }).clamp(0.0, @whole_time)

// A bottle's stamps outlast its dance.
pub live has_unsounded_stamps =
  @current?.playhead()?.next_to_sound() is some(next) and vat.is_bowing_at(next.time)

fn Replay.playhead(self) -> edit Playhead? {
  if edit @progress is :playing(playhead) { playhead } else { none }
}

pub fn uncork(bottle: InHand) {
  if not @can_uncork { return }
  tape = bottle.wine.tape() else return

  // The last replay may still have stamps to come.
  give_way(clock.now())
  @current = Replay { bottle, length: F64(tape.length), progress: :waiting(tape) }
  label.put_away()
  Speaker.wake()
}

// The audio clock may take a moment to start, and the first stomp would be lost or late.
task begin_when_audible {
  run while @current is not none and not @has_begun

  for _ in 0..most_polls {
    if Speaker.is_awake() { break }
    await sleep(poll)
  }

  if @current?.progress is some(:waiting(tape)) { begin(tape) } else { wind_up(none) }
}

task wind_up_when_over {
  run while @has_begun

  // One replay can follow another with no gap, if that still had stamps to come.
  restart on vat.origin

  while vat.is_dancing or has_stamps_to_come() { await sleep(poll) }
  wind_up(vat.bow_chord())
}

fn begin(tape: Tape) {
  vat.begin(clock.now() + F64(lookahead_ms))
  move_on(:playing(Playhead(tape, vat.origin)))
  vat.tick_from_now()
}

fn wind_up(bow_chord: F64?) {
  if @current.take() is some(replay) { label.offer(replay.bottle, :replay, bow_chord) }
}

fn move_on(progress: Progress) {
  if edit @current is some(replay) { replay.progress = progress }
}

fn has_stamps_to_come() -> Bool {
  present = clock.now()
  @has_unsounded_stamps or picture.trail.coming.any(stomp => stomp.time > present)
}

// No more of the bottle's stomps are sounded, even those that have been asked for.
pub fn stop(present: F64) {
  match @current?.progress {
    some(:waiting(_)) => move_on(:stopped_while_waiting)
    some(:playing(_)) => {
      Speaker.take_back(present)
      catch_up(present)
      vat.silence_after(present)
      picture.call_off_stomps(present)
      move_on(:stopped)
    }
    else => {}
  }
}

// Ends the replay with no label, and leaves the dance to whoever comes next.
pub fn give_way(present: F64) {
  stop(present)
  @current = none
}

// Like the band's notes, a bottle's stomps are asked for ahead of their time. This looks just as
// far ahead as the band does, since the dance may end right after a stomp.
pub fn sound_bottle(present: F64, until: Int) {
  last_due = vat.origin + F64(until)
  due = @current?.playhead()?.take_stomps(present - stale_ms, last_due, batch_size) else return
  for stomp in due {
    Speaker.stomp_at(stomp)
    picture.expect_stomp(stomp)
  }
}

// The band hears each stomp, and any bow, at the point in its playing where it did before. Returns
// whether it has caught up with them, since it mustn't play on until it has.
pub fn hear_bottle(until: Int) -> Bool {
  for _ in 0..batch_size {
    if @current?.playhead()?.take_bow(until) is some(bow) {
      vat.commit_to(bow.committed)
      vat.hear_bow(bow.time)
    }

    tread = @current?.playhead()?.take_tread(until) else return true
    vat.commit_to(tread.committed)
    if vat.dance.is_over { return true }
    vat.hear(tread.foot, tread.time, is_silent: tread.is_silent)
  }

  false
}

// Has the band hear all that it has missed of a bottle, however long that takes.
pub fn catch_up(present: F64) {
  while not hear_bottle(vat.dance_time(present) + lookahead_ms) {}
}
