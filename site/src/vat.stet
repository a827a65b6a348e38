// The page's state: the dance that's going on, and the clock that drives it.
import ./cellar
import ./clock
import ./label { InHand }
import ./picture
import ./rules/band { Beat }
import ./rules/dance { Dance, stamping_ms }
import ./rules/ear { Percent }
import ./rules/step { Foot, Stomp }
import ./rules/tape { Bow, Tape, Tread }
import ./rules/trail { Hold }
import ./rules/wine
import ./sound/conductor { Timing, sound, sound_hold, stale_ms }
import ./sound/speaker { Speaker }

// The band commits to each beat this far ahead, so that a late timer doesn't make it late.
const lookahead_ms = 80
const tick = 20ms

// A bottle's stomps are dealt with this many to a tick, so that neither a long freeze nor a link
// that was made by hand can hang the page.
const batch_size = 32

// A busy page may hear of the last stamp late, so a bottle waits this much longer for it.
const late_key_ms = 50.0

pub type Stomper = player | lesson | bottle

pub var dance = Dance()

// A dance has its own clock, which counts from its first stomp, so that its sums come out the same
// whenever it's performed. This is when that clock read 0.
var origin = 0.0

// What the band has heard, and how far it has committed to its beats, by that clock.
var treads = List<Tread>()
var heard_bow: Bow? = none
var committed = 0

// What's left of a bottle that's being performed. The stomps are on the page's clock.
var is_performing = false
var unheard = List<Tread>()
var unheard_bow: Bow? = none
var unsounded = List<Stomp>()

// A lesson can't take a dance from the player once the band has joined it.
var owner = Stomper.player

// The closing chord of a dance of the player's that hasn't been bottled yet.
var unbottled: Beat? = none

pub live is_dancing = @dance.is_going_on()
pub live is_last_bar = @is_dancing and @dance.has_bowed()

// A bottle's stamps outlast its dance.
live has_unsounded_stamps = @unsounded.first() is some(next) and is_bowing_at(next.time)

// How many neighbors are in the vat. They stay for as long as the closing chord rings.
pub live players: Int = if @is_dancing and @dance.band is some(band) {
  band.latest.players
} else if picture.trail.closing_chord is some(chord) {
  chord.players
} else {
  0
}

pub live confidence: Percent = if @is_dancing { @dance.ear.confidence() } else { 0 }

// The sound comes first, and doesn't depend on what the band makes of the stomp.
pub fn stomp(foot: Foot, time: F64, stomper: Stomper) {
  claim Speaker.stomp.calls.size == 1
  claim before Speaker.stomp(sounded) {
    sounded == foot and Speaker.play never called and Speaker.hold never called
  }

  claim hear_live.calls.size == 1
  claim before hear_live(heard, fell, _) {
    heard == foot and identical(fell, time) and Speaker.stomp called
  }

  // Only the dance itself decides when to start again.
  claim Dance.new never called

  Speaker.stomp(foot)

  // The page may have been frozen, and have a bottle's bow or a closing chord to catch up with.
  present = clock.now()
  catch_up(present)
  commit_to(dance_time(time))

  // After a bow, the player can stamp along without taking anything over.
  is_stamp = stomper == :player and is_bowing_at(time)
  if not is_stamp { end_performance(present) }
  hear_live(foot, time, is_stamp)
  picture.show_stomp(Stomp { time, foot })
  if is_stamp { return }
  if stomper == :player or @dance.band is none { @owner = stomper }
  if stomper == :player { label.put_away() }
}

fn hear_live(foot: Foot, time: F64, is_stamp: Bool) {
  // The band hears it once, at its time on the dance's clock.
  claim Dance.stomp.calls.size == 1
  claim before Dance.stomp(_, heard) {
    last dance_time(time) returned fell and identical(heard, Stomp { time: F64(fell), foot })
  }

  if not @dance.is_going_on() and not is_stamp { begin(time) }
  hear(foot, dance_time(time))
}

fn is_bowing_at(time: F64) -> Bool { @dance.is_bowing_at(F64(dance_time(time))) }

pub fn bow(time: F64) {
  commit_to(dance_time(time))
  hear_bow(dance_time(time))
}

// Treads a bottle's stomps again, and returns when the first one falls.
pub fn perform(bottled: Tape) -> F64 {
  if @is_dancing { panic("a bottle is only uncorked between dances") }

  begin(clock.now() + F64(lookahead_ms))
  @owner = :bottle
  @is_performing = true
  @unheard = bottled.treads
  @unheard_bow = bottled.bow
  @unsounded = bottled.treads
    .filter(tread => not tread.is_silent)
    .sorted_by(tread => tread.time)
    .map(tread => Stomp { time: @origin + F64(tread.time), foot: tread.foot })
  keep_up()
  @origin
}

// Whether any of a bottle's stamps has yet to fall.
pub fn has_stamps_to_come() -> Bool {
  present = clock.now()
  @has_unsounded_stamps or picture.trail.coming.any(stomp => stomp.time > present)
}

// No more of the bottle's stomps are sounded, even those that have been asked for. The band can't
// forget one that it has heard ahead, so the tape keeps that, in silence.
pub fn end_performance(present: F64) {
  if not @is_performing { return }
  Speaker.take_back(present)
  catch_up(present)
  for edit tread in @treads {
    if @origin + F64(tread.time) > present { tread.is_silent = true }
  }

  picture.call_off_stomps(present)
  @unheard.clear()
  @unheard_bow = none
  @unsounded.clear()
  @is_performing = false
}

// Has the band hear all that it has missed of a bottle, however long that takes.
fn catch_up(present: F64) {
  while not hear_bottle(dance_time(present) + lookahead_ms) {}
}

// Like the band's notes, a bottle's stomps are asked for ahead of their time.
fn keep_up() {
  present = clock.now()
  until = dance_time(present) + lookahead_ms
  sound_bottle(present, until)
  if hear_bottle(until) { commit_to(until) }
}

// This looks just as far ahead as the band does, since the dance may end right after a stomp.
fn sound_bottle(present: F64, until: Int) {
  @unsounded.remove_range(0, @unsounded.partition_point(stomp => stomp.time < present - stale_ms))
  for _ in 0..batch_size {
    if @unsounded.first() is not some(next) or next.time > @origin + F64(until) { return }
    stomp = @unsounded.remove(0)
    Speaker.stomp_at(stomp)
    picture.expect_stomp(stomp)
  }
}

// The band hears each stomp, and any bow, at the point in its playing where it did before. Returns
// whether it has caught up with them, since it mustn't play on until it has.
fn hear_bottle(until: Int) -> Bool {
  for _ in 0..batch_size {
    if @unheard_bow is some(due) and due.after == @treads.size {
      if due.time > until { return true }
      commit_to(due.committed)
      hear_bow(due.time)
      @unheard_bow = none
    }

    if @unheard.first() is not some(next) or next.time > until { return true }
    tread = @unheard.remove(0)
    commit_to(tread.committed)
    if @dance.is_over { return true }
    hear(tread.foot, tread.time, is_silent: tread.is_silent)
  }

  false
}

fn begin(time: F64) {
  fill_bottle()
  @dance.restart_if_over()
  @origin = time
  @treads.clear()
  @heard_bow = none
  @committed = 0
}

fn dance_time(time: F64) -> Int { (time - @origin).round().to_int_clamped() }

fn hear(foot: Foot, time: Int, is_silent: Bool = false) {
  claim Dance.stomp.calls.size == 1
  claim before Dance.stomp(_, heard) { identical(heard, Stomp { time: F64(time), foot }) }

  tread = Tread { foot, time, committed: @committed, is_silent }
  @dance.stomp(tread.stomp())
  @treads.push(tread)

  // The stomp may have brought a beat forward, and a late timer mustn't make that late.
  commit_to(time + lookahead_ms)
}

fn hear_bow(time: Int) {
  if not @dance.can_bow() { return }
  @dance.bow(F64(time))
  @heard_bow = Bow { after: @treads.size, time, committed: @committed }
  label.reserve_for_bow()
  commit_to(time + lookahead_ms)
}

fn commit_to(time: Int) {
  // A short hold could begin and end between two timers, and then luck would decide if it's heard.
  if @dance.band?.could_hold_at() is some(due) and F64(@committed) < due < F64(time) {
    play_until(due)
  }

  @committed = max(@committed, time)
  play_until(F64(@committed))
}

fn play_until(time: F64) {
  // All that the band plays is sounded once, and the clock says what's too late.
  claim Dance.advance.calls.size == 1 and sound.calls.size == 1
  claim before sound(sounded, _, present) {
    last Dance.advance returned played
      and identical(sounded, played)
      and last clock.now returned reading
      and identical(present, reading)
  }

  // The speaker is told about a held chord each time too, after the band has had its say.
  claim sound_hold.calls.size == 1
  claim before sound_hold(heeded, _, _, present) {
    last Dance.advance returned played
      and identical(heeded, played)
      and last clock.now returned reading
      and identical(present, reading)
  }

  cues = @dance.advance(time)
  timing = Timing { origin: @origin, last_stomp: F64(@treads.last()?.time else 0) }
  present_time = clock.now()

  // A band that's catching up after a freeze passes through holds that are long over.
  holder = if timing.due(time) >= present_time - stale_ms { @dance.band } else { none }
  sound(cues, timing, present_time)
  sound_hold(cues, holder, timing, present_time)
  for cue in cues {
    match cue {
      :beat(beat) => picture.show_beat(Beat { ..beat, time: timing.due(beat.time) })
      :closing_chord(chord) => finish(Beat { ..chord, time: timing.due(chord.time) })
    }
  }

  if holder is some(band) and band.held_from is some(held_from) {
    from = timing.due(held_from)
    picture.show_hold(Hold { meter: band.latest.meter, from, to: max(from, present_time) })
  }
}

fn finish(chord: Beat) {
  picture.show_closing_chord(chord)
  if @owner == :player { @unbottled = chord }
  if not chord.is_after_bow { fill_bottle() }
}

fn fill_bottle() {
  chord = @unbottled.take() else return
  band = @dance.band else panic("only a band has a closing chord")
  tape = Tape { treads: @treads, length: u32(dance_time(chord.time)), bow: @heard_bow }
  filled = wine.bottle(band, tape)
  cellar.queue_for_shelf(filled)
  label.offer(InHand { wine: filled }, :own_dance, bow_chord())
}

task wait_for_stamps {
  run while @unbottled is some(chord)

  await sleep(clock.time_until(chord.time + (stamping_ms + late_key_ms)))
  fill_bottle()
}

// A page that's closed or put out of sight may never run again, so it can't wait. The first of
// these events leaves the most time to save, but a phone may send only the last.
task fill_on_leaving {
  run while @unbottled is not none

  await Window.wait_for(["beforeunload", "pagehide", "visibilitychange"])
  fill_bottle()
}

// The time of the closing chord, if the dance has ended with a bow.
pub fn bow_chord() -> F64? {
  if @dance.has_bowed() { @origin + (try @dance.closed_at) } else { none }
}

task keep_time {
  run while @is_dancing or @has_unsounded_stamps

  loop {
    await sleep(tick)
    keep_up()
  }
}

// Building the instruments takes a moment, which the first stomp shouldn't have to wait for.
task tune_up { Speaker.tune_up() }
