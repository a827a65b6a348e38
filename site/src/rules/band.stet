// The band decides when its next beat falls, and what kind of beat it is.
import ./ear { Ear }
import ./guess { Guess }
import ./lineup { Lineup, Neighbor, next_lineup }
import ./meter { Meter }
import ./score { Entry, Score }

// Each neighbor gets this long to be heard before the next one comes or goes.
const settling_ms = 1800.0

// A stumble lasts for at least this many beats, and then to the end of its bar.
const shortest_stumble = 3

// The lengths of a stumble's beats, compared with the last steady one.
const lurches = [1.25, 0.75, 1.5, 0.85, 1.35]

// A guess has to match this many stomps before the band will move its bar line for it.
const trusted_age = 4

// From a bar's last beat to the next downbeat. That lets six beats go by, with half a beat to
// spare.
const longest_wait_in_beats = 7.5

// Once a beat is half a beat late, the band has let it go by.
const overdue_in_beats = 1.5

// A held chord begins to swell this soon after the bar's last beat, while that's still ringing.
const hold_delay_ms = 200.0

// A stomp may show that a beat has just gone by. The band still plays it if it's this recent, which
// leaves the page time to sound it.
const catch_up_ms = 100.0

// The bassist needs this much warning of a downbeat. It's short, because the ear puts a beat just
// after a stomp that comes early, and he can still come in on that one.
const least_notice_ms = 20.0

// The page needs this long after a bow to sound a beat on time, as a replay of it will.
const after_bow_ms = 20.0

pub data Beat {
  time: F64,
  period: F64,
  meter: Meter,
  // The bar of the tune and the place in that bar, both counted from 0.
  bar: Int = 0,
  place: Int = 0,
  players: Lineup = 1,
  // How many beats the band has been stumbling for.
  stumble: Int = 0,
  is_after_bow: Bool = false,
}

pub spec fn Beat.entry(self) -> Entry { Entry { meter: @meter, place: @place, time: @time } }

// The closing chord comes after the last bar line, and belongs to no bar.
pub type Cue = beat(Beat) | closing_chord(Beat)

pub fn Cue.time(self) -> F64 {
  match self {
    :beat(beat) | :closing_chord(beat) => beat.time
  }
}

pub spec fn Cue.entries(self) -> List<Entry> {
  if self is :beat(beat) { [beat.entry()] } else { [] }
}

pub type Band {
  pub readonly score: Score,
  pub readonly first: Beat,
  pub readonly latest: Beat,
  // While the band lets beats go by between bars, it holds a chord. This is when that began.
  pub readonly held_from: F64? = none,
  pub readonly bowed_at: F64? = none,
  settled_at: F64,
}
  // The beat that's sounded is the one that the score has just recorded.
  claim @latest.meter == @score.meter() and @latest.place == @score.beats_played() - 1
  // A held chord belongs to no bar.
  claim if @held_from is not none { @score.is_at_bar_line() }

// Whether a listener would hear that a beat has gone by since the bar ended, and nothing else. A
// stumble lets none go by, though it lurches.
pub spec fn Band.is_dead_at(self, time: F64, ear: Ear) -> Bool {
  is_stumbling = @latest.stumble > 0 and ear.has_stopped_by(@latest.time)
  @score.is_at_bar_line()
    and time >= @latest.time + 1.5 * @latest.period
    and @held_from is none
    and not is_stumbling
}

// The bassist comes in on the dancer's next downbeat, if that's due by `until`.
pub fn strike_up(ear: Ear, until: F64) -> Band? {
  claim if result is not none { ear.confidence() >= Neighbor.bassist.joins_at }
  claim if result is some(band) {
    identical(band.score.entries(), [band.latest.entry()])
      and band.latest.place == 0
      and band.score.leader() == ear.leader()?.meter()
  }

  // He comes in alone, and steadily.
  claim if result is some(band) {
    band.latest.players == 1 and band.latest.stumble == 0 and not band.has_bowed()
  }

  guess = try ear.leader()
  if ear.confidence() < Neighbor.bassist.joins_at { return none }

  time = guess.downbeat_from((try ear.last_stomp).time + least_notice_ms)
  if time > until or ear.has_stopped_by(time) { return none }

  first = Beat { time, period: guess.period, meter: guess.meter() }
  Band { score: Score(guess.meter(), time), first, latest: first, settled_at: time + settling_ms }
}

pub fn Band.has_bowed(self) -> Bool { @bowed_at is not none }

// A stomp rescues a stumble at once, before the band has played again.
fn Band.is_stumbling(self, ear: Ear) -> Bool {
  not @has_bowed() and @latest.stumble > 0 and ear.has_stopped_by(@latest.time)
}

pub fn Band.can_bow(self, ear: Ear) -> Bool { not @has_bowed() and not @is_stumbling(ear) }

pub fn Band.bow(edit self, ear: Ear, time: F64) {
  // A bow is taken unless the band is stumbling, and a second one does nothing.
  spec is_steady = old @latest.stumble <= 0 or not ear.has_stopped_by(old @latest.time)
  claim if old @bowed_at is none and is_steady {
    identical(self, Band { ..old self, bowed_at: time })
  } else {
    identical(self, old self)
  }

  if @can_bow(ear) { @bowed_at = time }
}

pub fn Band.note_leader(edit self, leader: Meter) {
  claim identical(self, Band { ..old self, score: @score })
  claim @score.has_noted(leader, old @score)

  @score.note_leader(leader)
}

// The most whole bars that a rival ever has to lead for: its two, and those that fill the wait for
// its downbeat.
pub spec fn longest_lead(playing: Meter, rival: Meter) -> Int {
  match (playing, rival) {
    (:two, :three) => 3
    (:three, :seven) => 4
    (:two, :seven) => 5
    else => 2
  }
}

// Plays the next beat if it's due by `until`. Up to then, each stomp can still move it.
pub fn Band.play_next(edit self, ear: Ear, until: F64) -> Cue? {
  // A listener never hears a bar cut short or run over, not even the last one.
  spec was_bar_full = old @latest.place == old @latest.meter.beats - 1
  claim match result {
    some(:beat(beat)) if was_bar_full => beat.place == 0
    some(:beat(beat)) => beat.place == old @latest.place + 1 and beat.meter == old @latest.meter
    some(:closing_chord(_)) => was_bar_full
    none => true
  }

  claim if result is some(:beat(beat)) {
    identical(beat, @latest) and identical(@score.entries(), old @score.entries() + [beat.entry()])
  } else {
    identical(self, Band { ..old self, held_from: @held_from })
  }

  // A wait is filled by one chord, which lasts until the band plays on.
  claim if result is none and ear.leader() is not none and ear.last_stomp is not none {
    not @is_dead_at(until, ear)
  }

  claim if result is not none {
    @held_from is none
  } else if old @held_from is not none {
    identical(@held_from, old @held_from)
  }

  // Only a stomp changes who leads.
  claim @score.leader() == old @score.leader() and @score.keeps_leaders_of(old @score)

  // Neighbors come and go only at a bar line, and only as the confidence says.
  claim if result is some(:beat(beat)) and beat.players != old @latest.players {
    beat.place == 0 and beat.players == next_lineup(old @latest.players, ear.confidence())
  }

  // A stumble counts the beats in a row that were played after the dancer had stopped, with no
  // bow.
  claim if result is some(:beat(beat)) {
    is_astray = not @has_bowed() and ear.has_stopped_by(beat.time)
    beat.stumble == if is_astray { old @latest.stumble + 1 } else { 0 }
  }

  // Unless they've bowed, the band never ends on someone who's still dancing, or without a stumble
  // to warn them.
  claim if result is some(:closing_chord(_)) and not @has_bowed() {
    old @latest.stumble >= 3 and ear.has_stopped_by(old @latest.time)
  }

  // After a bow, the same neighbors finish their bar at its tempo, and then strike the chord.
  claim identical(@bowed_at, old @bowed_at)
  claim if @has_bowed() and result is some(:beat(beat)) {
    not was_bar_full
      and beat.stumble == 0
      and beat.players == old @latest.players
      and identical(beat.period, old @latest.period)
  }

  claim if result is some(:closing_chord(chord)) {
    chord.is_after_bow == @has_bowed() and chord.players == old @latest.players
  }

  // Each of those is due a beat after the last, or 20 ms after the bow if that's later, and the
  // band waits no longer, whatever the ear says of the beat.
  claim if @bowed_at is some(bow) and ear.leader() is not none and ear.last_stomp is not none {
    due = max(old @latest.time + old @latest.period, bow + 20.0)
    match result {
      some(:beat(beat)) => identical(beat.time, due)
      some(:closing_chord(chord)) => not (chord.time > due)
      none => not (until >= due)
    }
  }

  // A dancer who keeps to a new step is never left with a band that plays the old one.
  claim if result is some(:beat(beat)) and ear.leader() is some(leader) {
    bars = longest_lead(old @latest.meter, leader.meter())
    has_waited = was_bar_full and (old @score).ends_with_lead(leader.meter(), bars)
    has_stopped = ear.has_stopped_by(old @latest.time) or ear.has_stopped_by(beat.time)
    if has_waited and not has_stopped { beat.meter == leader.meter() }
  }

  // At most six beats go by between bars, so the next comes within seven and a half, at the slower
  // of the band's tempo and the dancer's. A stomp that shows that it's later than that ends the
  // wait.
  claim if was_bar_full and ear.leader() is some(leader) and ear.last_stomp is some(stomp) {
    limit = old @latest.time + 7.5 * max(old @latest.period, leader.period)
    waited_until = match result {
      some(:beat(beat) | :closing_chord(beat)) => beat.time
      none => until
    }

    not (waited_until > max(limit, stomp.time))
  }

  guess = try ear.leader()
  last_stomp = (try ear.last_stomp).time
  is_stumbling = @is_stumbling(ear)
  (planned, wanted) = if @bowed_at is some(bow) {
    (@keep_tempo(bow), @score.meter())
  } else if is_stumbling {
    (@lurch(), @score.meter())
  } else {
    @follow(guess, last_stomp)
  }

  time = @cut_wait_short(planned, guess, last_stomp)
  if time > until {
    if not is_stumbling { @hold_for(time, last_stomp, until) }
    return none
  }

  @held_from = none
  is_last_bar = @has_bowed() or (is_stumbling and @latest.stumble >= shortest_stumble)
  if is_last_bar and @score.is_at_bar_line() {
    return :closing_chord(Beat { ..@latest, time, is_after_bow: @has_bowed() })
  }

  @play_beat(ear, time, if @has_bowed() { @latest.period } else { guess.period }, wanted)
  :beat(@latest)
}

// The first time at which the band could begin to hold a chord after its latest beat.
pub fn Band.could_hold_at(self) -> F64 {
  @latest.time + min(hold_delay_ms, overdue_in_beats * @latest.period)
}

// Begins a held chord, if the next beat is so far off that one will go by first.
fn Band.hold_for(edit self, next_beat: F64, last_stomp: F64, until: F64) {
  overdue = @latest.time + overdue_in_beats * @latest.period
  if @held_from is not none or not @score.is_at_bar_line() or next_beat <= overdue { return }

  // A later stomp may be what showed that there's a wait.
  swell = @latest.time + hold_delay_ms
  if until >= swell or until >= overdue { @held_from = max(min(swell, overdue), last_stomp) }
}

// In a hold, the next beat may have gone by before the bow.
fn Band.keep_tempo(self, bow: F64) -> F64 { max(@latest.time + @latest.period, bow + after_bow_ms) }

fn Band.lurch(self) -> F64 {
  @latest.time + min(@latest.period, 500.0) * lurches[(@latest.stumble - 1) % lurches.size]
}

// Returns the time of the dancer's next beat, and the meter to ask for. The band never adds or
// drops a beat to get in step. It finishes its bar, and waits at the bar line for the downbeat.
fn Band.follow(self, guess: Guess, last_stomp: F64) -> (F64, Meter) {
  catch_up = min(0.3 * guess.period, catch_up_ms)
  earliest = max(@latest.time + 0.5 * guess.period, last_stomp - catch_up)
  time = guess.beat_from(earliest)
  downbeat = guess.downbeat_from(earliest)
  if @score.is_at_bar_line() and @would_wait(guess, time, downbeat) {
    (downbeat, guess.meter())
  } else if @is_overdue(guess.meter()) {
    (time, guess.meter())
  } else {
    (time, @score.meter())
  }
}

fn Band.would_wait(self, guess: Guess, next_beat: F64, downbeat: F64) -> Bool {
  if downbeat - @latest.time > longest_wait_in_beats * guess.period { return false }
  if guess.meter() == @score.meter() { return guess.age >= trusted_age and guess.weight > 0.5 }

  // If one more bar of the old meter fits before the downbeat, that's better than a long silence.
  has_room = (downbeat - next_beat) / guess.period > F64(@score.meter().beats) - 0.5
  @score.bars_led_by(guess.meter()) == 2 and (not has_room or @is_overdue(guess.meter()))
}

// The band begins no wait that's too long, but a late stomp can still move the end of one.
fn Band.cut_wait_short(self, planned: F64, guess: Guess, last_stomp: F64) -> F64 {
  longest_wait = longest_wait_in_beats * max(@latest.period, guess.period)
  limit = max(@latest.time + longest_wait, last_stomp)
  if @score.is_at_bar_line() and planned > limit { limit } else { planned }
}

// The ear may keep moving a rival's downbeat, so that there's always room for one more bar. But a
// downbeat that stays put is less than one of its own bars away, so the band fills no more than
// that.
fn Band.is_overdue(self, rival: Meter) -> Bool {
  @score.has_just_led(rival, 2 + (rival.beats - 1) / @score.meter().beats)
}

fn Band.play_beat(edit self, ear: Ear, time: F64, period: F64, wanted: Meter) {
  proved require @held_from is none

  is_after_bow = @has_bowed()
  has_stopped = not is_after_bow and ear.has_stopped_by(time)
  @score.play_beat(time, if has_stopped { @score.meter() } else { wanted })
  (meter, place) = (@score.meter(), @score.beats_played() - 1)

  may_move = place == 0 and time >= @settled_at and not has_stopped
  players = if may_move { next_lineup(@latest.players, ear.confidence()) } else { @latest.players }
  if players != @latest.players { @settled_at = time + settling_ms }

  // The tune starts from the top for a new meter, and for the fiddler's entrance.
  is_fiddler_new = players > @latest.players and Neighbor.fiddler.is_among(players)
  bar = if meter != @latest.meter or is_fiddler_new {
    0
  } else if place == 0 {
    @latest.bar + 1
  } else {
    @latest.bar
  }

  stumble = if has_stopped { @latest.stumble + 1 } else { 0 }
  @latest = Beat { time, period, meter, bar, place, players, stumble, is_after_bow }
}
