// The page's state: the dance that's going on, and the clock that drives it.
import ./cellar
import ./clock
import ./label { InHand }
import ./picture
import ./replay
import ./rules/band { Beat }
import ./rules/dance { Dance, stamping_ms }
import ./rules/ear { Percent }
import ./rules/step { Foot, Stomp }
import ./rules/tape { Bow, Tape, Tread }
import ./rules/trail { Hold }
import ./rules/wine
import ./sound/conductor { Timing, sound, sound_hold, stale_ms }
import ./sound/speaker { Speaker }

// The band commits to each beat this far ahead, so that a late timer doesn't make it late.
pub const lookahead_ms = 80
const tick = 20ms

// A busy page may hear of the last stamp late, so a bottle waits this much longer for it.
const late_key_ms = 50.0

pub type Stomper = player | lesson

pub var dance = Dance()

// A dance has its own clock, which counts from its first stomp, so that its sums come out the same
// whenever it's performed. This is when that clock read 0.
pub var origin = 0.0

// What the band has heard, and how far it has committed to its beats, by that clock.
var treads = List<Tread>()
var heard_bow: Bow? = none
var committed = 0

// Only a dance of the player's is bottled.
var is_players = false

// The closing chord of a dance of the player's that hasn't been bottled yet.
var unbottled: Beat? = none

pub live is_dancing = @dance.is_going_on()
pub live is_last_bar = @is_dancing and @dance.has_bowed()

// How many neighbors are in the vat. They stay for as long as the closing chord rings.
pub live players: Int = if @is_dancing and @dance.band is some(band) {
  band.latest.players
} else if picture.trail.closing_chord is some(chord) {
  chord.players
} else {
  0
}

pub live confidence: Percent = if @is_dancing { @dance.ear.confidence() } else { 0 }

// The sound comes first, and doesn't depend on what the band makes of the stomp.
pub fn stomp(foot: Foot, time: F64, stomper: Stomper) {
  claim Speaker.stomp.calls.size == 1
  claim before Speaker.stomp(sounded) {
    sounded == foot and Speaker.play never called and Speaker.hold never called
  }

  claim hear_live.calls.size == 1
  claim before hear_live(heard, fell) {
    heard == foot and identical(fell, time) and Speaker.stomp called
  }

  // Only the dance itself decides when to start again.
  claim Dance.new never called

  Speaker.stomp(foot)

  // The page may have been frozen, and have a bottle's bow or a closing chord to catch up with.
  present = clock.now()
  replay.catch_up(present)
  commit_to(dance_time(time))

  // After a bow, the player can stamp along without taking anything over.
  if stomper == :player and is_bowing_at(time) { return hear_live(foot, time) }

  // Any other stomp takes over from a replay, and begins a dance if there's none going on.
  replay.give_way(present)
  if not @dance.is_going_on() { begin(time) }
  hear_live(foot, time)

  // A lesson can't take a dance from the player once the band has joined it.
  if stomper == :player or @dance.band is none { @is_players = stomper == :player }
  if stomper == :player { label.put_away() }
}

fn hear_live(foot: Foot, time: F64) {
  // The band hears it once, at its time on the dance's clock.
  claim Dance.stomp.calls.size == 1
  claim before Dance.stomp(_, heard) {
    last dance_time(time) returned fell and identical(heard, Stomp { time: F64(fell), foot })
  }

  hear(foot, dance_time(time))
  picture.show_stomp(Stomp { time, foot })
}

pub fn is_bowing_at(time: F64) -> Bool { @dance.is_bowing_at(F64(dance_time(time))) }

pub fn bow(time: F64) {
  commit_to(dance_time(time))
  hear_bow(dance_time(time))
}

// The band can't forget a bottle's stomp that it has heard ahead, so if that's called off, the
// tape keeps it in silence.
pub fn silence_after(present: F64) {
  for edit tread in @treads {
    if @origin + F64(tread.time) > present { tread.is_silent = true }
  }
}

pub fn keep_up() {
  present = clock.now()
  until = dance_time(present) + lookahead_ms
  replay.sound_bottle(present, until)
  if replay.hear_bottle(until) { commit_to(until) }
}

pub fn begin(time: F64) {
  if @is_dancing { panic("a dance begins only once the last one is over") }

  fill_bottle()
  @dance.restart_if_over()
  @origin = time
  @treads.clear()
  @heard_bow = none
  @committed = 0
  @is_players = false
}

pub fn dance_time(time: F64) -> Int { (time - @origin).round().to_int_clamped() }

pub fn hear(foot: Foot, time: Int, is_silent: Bool = false) {
  claim Dance.stomp.calls.size == 1
  claim before Dance.stomp(_, heard) { identical(heard, Stomp { time: F64(time), foot }) }

  tread = Tread { foot, time, committed: @committed, is_silent }
  @dance.stomp(tread.stomp())
  @treads.push(tread)

  // The stomp may have brought a beat forward, and a late timer mustn't make that late.
  commit_to(time + lookahead_ms)
}

pub fn hear_bow(time: Int) {
  if not @dance.can_bow() { return }
  @dance.bow(F64(time))
  @heard_bow = Bow { after: @treads.size, time, committed: @committed }
  label.reserve_for_bow()
  commit_to(time + lookahead_ms)
}

pub fn commit_to(time: Int) {
  // A short hold could begin and end between two timers, and then luck would decide if it's heard.
  if @dance.band?.could_hold_at() is some(due) and F64(@committed) < due < F64(time) {
    play_until(due)
  }

  @committed = max(@committed, time)
  play_until(F64(@committed))
}

fn play_until(time: F64) {
  // All that the band plays is sounded once, and the clock says what's too late.
  claim Dance.advance.calls.size == 1 and sound.calls.size == 1
  claim before sound(sounded, _, present) {
    last Dance.advance returned played
      and identical(sounded, played)
      and last clock.now returned reading
      and identical(present, reading)
  }

  // The speaker is told about a held chord each time too, after the band has had its say.
  claim sound_hold.calls.size == 1
  claim before sound_hold(heeded, _, _, present) {
    last Dance.advance returned played
      and identical(heeded, played)
      and last clock.now returned reading
      and identical(present, reading)
  }

  cues = @dance.advance(time)
  timing = Timing { origin: @origin, last_stomp: F64(@treads.last()?.time else 0) }
  present_time = clock.now()

  // A band that's catching up after a freeze passes through holds that are long over.
  holder = if timing.due(time) >= present_time - stale_ms { @dance.band } else { none }
  sound(cues, timing, present_time)
  sound_hold(cues, holder, timing, present_time)
  for cue in cues {
    match cue {
      :beat(beat) => picture.show_beat(Beat { ..beat, time: timing.due(beat.time) })
      :closing_chord(chord) => finish(Beat { ..chord, time: timing.due(chord.time) })
    }
  }

  if holder is some(band) and band.held_from is some(held_from) {
    from = timing.due(held_from)
    picture.show_hold(Hold { meter: band.latest.meter, from, to: max(from, present_time) })
  }
}

fn finish(chord: Beat) {
  picture.show_closing_chord(chord)
  if @is_players { @unbottled = chord }
  if not chord.is_after_bow { fill_bottle() }
}

fn fill_bottle() {
  chord = @unbottled.take() else return
  band = @dance.band else panic("only a band has a closing chord")
  tape = Tape { treads: @treads, length: u32(dance_time(chord.time)), bow: @heard_bow }
  filled = wine.bottle(band, tape)
  cellar.queue_for_shelf(filled)
  label.offer(InHand { wine: filled }, :own_dance, bow_chord())
}

task wait_for_stamps {
  run while @unbottled is some(chord)

  await sleep(clock.time_until(chord.time + (stamping_ms + late_key_ms)))
  fill_bottle()
}

// A page that's closed or put out of sight may never run again, so it can't wait. The first of
// these events leaves the most time to save, but a phone may send only the last.
task fill_on_leaving {
  run while @unbottled is not none

  await Window.wait_for(["beforeunload", "pagehide", "visibilitychange"])
  fill_bottle()
}

// The time of the closing chord, if the dance has ended with a bow.
pub fn bow_chord() -> F64? {
  if @dance.has_bowed() { @origin + (try @dance.closed_at) } else { none }
}

task keep_time {
  run while @is_dancing or replay.has_unsounded_stamps

  loop {
    await sleep(tick)
    keep_up()
  }
}

// Building the instruments takes a moment, which the first stomp shouldn't have to wait for.
task tune_up { Speaker.tune_up() }
