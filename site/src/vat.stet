// The dance that's going on, or else the last one: what its band hears, and when it plays.
import ./bottling
import ./clock
import ./label
import ./picture
import ./replay
import ./rules/band { Beat }
import ./rules/dance { Dance }
import ./rules/ear { Percent }
import ./rules/step { Foot, Stomp }
import ./rules/tape { Bow, Tape, Tread }
import ./rules/trail { Hold }
import ./sound/conductor { Timing, sound, sound_hold, stale_ms }

// The band commits to each beat this far ahead, so that a late timer doesn't make it late.
pub const lookahead_ms = 80
const tick = 20ms

// A dance has its own clock, which counts from its first stomp, so that its sums come out the same
// whenever it's performed. Here a time is an Int on that clock, and an F64 on the page's.
data Recording {
  // When the dance's clock read 0.
  origin: F64,
  // What the band has heard, and how far it has committed to its beats.
  treads: List<Tread> = [],
  bow: Bow? = none,
  committed: Int = 0,
  // Only a dance of the player's is bottled.
  is_players: Bool = false,
}

// These two last as long as one dance, and only `begin` starts them afresh.
pub var dance = Dance()
var recording = Recording { origin: 0.0 }

pub live origin = @recording.origin
pub live is_dancing = @dance.is_going_on()
pub live is_last_bar = @is_dancing and @dance.has_bowed()

// How many neighbors are in the vat. They stay for as long as the closing chord rings.
pub live players: Int = if @is_dancing and @dance.band is some(band) {
  band.latest.players
} else if picture.trail.closing_chord is some(chord) {
  chord.players
} else {
  0
}

pub live confidence: Percent = if @is_dancing { @dance.ear.confidence() } else { 0 }

pub fn begin(time: F64) {
  if @is_dancing { panic("a dance begins only once the last one is over") }

  // The last dance may still be waiting for stamps, and its recording is about to be dropped.
  bottling.fill_now()
  @dance.restart_if_over()
  @recording = Recording { origin: time }
}

pub fn set_is_players(is_players: Bool) { @recording.is_players = is_players }

pub fn dance_time(time: F64) -> Int { (time - @origin).round().to_int_clamped() }

pub fn is_bowing_at(time: F64) -> Bool { @dance.is_bowing_at(F64(dance_time(time))) }

// The time of the closing chord, if the dance has ended with a bow.
pub fn bow_chord() -> F64? {
  if @dance.has_bowed() { @origin + (try @dance.closed_at) } else { none }
}

pub fn tape_until(chord: F64) -> Tape {
  Tape { treads: @recording.treads, length: u32(dance_time(chord)), bow: @recording.bow }
}

pub fn hear(foot: Foot, time: Int, is_silent: Bool = false) {
  claim Dance.stomp.calls.size == 1
  claim before Dance.stomp(_, heard) { identical(heard, Stomp { time: F64(time), foot }) }

  tread = Tread { foot, time, committed: @recording.committed, is_silent }
  @dance.stomp(tread.stomp())
  @recording.treads.push(tread)

  // The stomp may have brought a beat forward, and a late timer mustn't make that late.
  commit_to(time + lookahead_ms)
}

pub fn hear_bow(time: Int) {
  if not @dance.can_bow() { return }
  @dance.bow(F64(time))
  @recording.bow = Bow { after: @recording.treads.size, time, committed: @recording.committed }
  label.reserve_for_bow()
  commit_to(time + lookahead_ms)
}

// The band can't forget a bottle's stomp that it has heard ahead, so if that's called off, the
// tape keeps it in silence.
pub fn silence_after(present: F64) {
  for edit tread in @recording.treads {
    if @recording.origin + F64(tread.time) > present { tread.is_silent = true }
  }
}

task keep_time {
  run while @is_dancing or replay.has_unsounded_stamps

  loop {
    await sleep(tick)
    keep_up()
  }
}

// A replay's ticks count from its own start, even if the last one's stamps had kept them going.
pub fn tick_from_now() {
  keep_up()
  keep_time.restart()
}

// Has the band play what's due next, once it has heard any bottle's stomps that come before that.
fn keep_up() {
  present = clock.now()
  until = dance_time(present) + lookahead_ms
  replay.sound_bottle(present, until)
  if replay.hear_bottle(until) { commit_to(until) }
}

pub fn commit_to(time: Int) {
  // A short hold could begin and end between two timers, and then luck would decide if it's heard.
  if @dance.band?.could_hold_at() is some(due) and F64(@recording.committed) < due < F64(time) {
    play_until(due)
  }

  @recording.committed = max(@recording.committed, time)
  play_until(F64(@recording.committed))
}

// The band's own times are on the dance's clock too, but they needn't be whole milliseconds.
fn play_until(time: F64) {
  // All that the band plays is sounded once, and the clock says what's too late.
  claim Dance.advance.calls.size == 1 and sound.calls.size == 1
  claim before sound(sounded, _, present) {
    last Dance.advance returned played
      and identical(sounded, played)
      and last clock.now returned reading
      and identical(present, reading)
  }

  // The speaker is told about a held chord each time too, after the band has had its say.
  claim sound_hold.calls.size == 1
  claim before sound_hold(heeded, _, _, present) {
    last Dance.advance returned played
      and identical(heeded, played)
      and last clock.now returned reading
      and identical(present, reading)
  }

  cues = @dance.advance(time)
  timing = Timing { origin: @origin, last_stomp: F64(@recording.treads.last()?.time else 0) }
  present_time = clock.now()

  // A band that's catching up after a freeze passes through holds that are long over.
  holder = if timing.due(time) >= present_time - stale_ms { @dance.band } else { none }
  sound(cues, timing, present_time)
  sound_hold(cues, holder, timing, present_time)
  for cue in cues {
    match cue {
      :beat(beat) => picture.show_beat(Beat { ..beat, time: timing.due(beat.time) })
      :closing_chord(chord) => close(Beat { ..chord, time: timing.due(chord.time) })
    }
  }

  if holder is some(band) and band.held_from is some(held_from) {
    from = timing.due(held_from)
    picture.show_hold(Hold { meter: band.latest.meter, from, to: max(from, present_time) })
  }
}

fn close(chord: Beat) {
  picture.show_closing_chord(chord)
  if @recording.is_players { bottling.fill_after(chord) }
}
