// One dance, from the first stomp to the closing chord.
import ./band { Band, Cue, strike_up }
import ./ear { Ear }
import ./score { Entry }
import ./step { Stomp }

// A dance that no neighbor has joined is forgotten once it has stopped, and no sooner than this.
// One stomp gives the ear no tempo, so this has to outlast the longest rest of the slowest step.
const forgotten_after_ms = 5000.0

// After a bow, the dancer has this long to stamp on the closing chord.
pub const stamping_ms = 1000.0

pub type Dance {
  pub readonly ear: Ear = Ear(),
  pub readonly band: Band? = none,
  pub readonly stomp_count: Int = 0,
  pub readonly is_over: Bool = false,
  // The time of the closing chord, once the band has committed to it.
  pub readonly closed_at: F64? = none,
}
  // The score always knows which guess leads.
  claim if @band is some(band) and @ear.leader() is some(leader) {
    band.score.leader() == leader.meter()
  }

// Every beat that the band has played, in order.
spec fn Dance.played(self) -> List<Entry> {
  if @band is some(band) { band.score.entries() } else { [] }
}

spec fn Dance.is_dead_at(self, time: F64) -> Bool {
  has_heard = @ear.leader() is not none and @ear.last_stomp is not none
  has_heard and @band is some(band) and band.is_dead_at(time, @ear)
}

spec fn suits(cue: Cue, has_bowed: Bool) -> Bool {
  match cue {
    :beat(beat) => if has_bowed { beat.stumble == 0 and beat.place > 0 }
    :closing_chord(chord) => chord.is_after_bow == has_bowed
  }
}

pub fn Dance.new() -> Dance {
  claim result.played().is_empty()

  Dance {}
}

pub fn Dance.is_going_on(self) -> Bool { @stomp_count > 0 and not @is_over }

pub fn Dance.has_bowed(self) -> Bool { @band is some(band) and band.has_bowed() }

pub fn Dance.can_bow(self) -> Bool { not @is_over and @band is some(band) and band.can_bow(@ear) }

// Whether a time is in the last bar after a bow, or in the second after its chord.
pub fn Dance.is_bowing_at(self, time: F64) -> Bool {
  @has_bowed() and not (@closed_at is some(chord) and time >= chord + stamping_ms)
}

pub fn Dance.bow(edit self, time: F64) {
  claim identical(@played(), old @played()) and identical(self, Dance { ..old self, band: @band })
  claim if old @can_bow() { @has_bowed() } else { identical(self, old self) }

  if not @is_over and edit @band is some(band) { band.bow(@ear, time) }
}

pub fn Dance.restart_if_over(edit self) {
  // A dance that's going on is never dropped, since that could cut a bar short.
  claim if old @is_over { not @is_over and @band is none } else { identical(self, old self) }

  if @is_over { self = Dance {} }
}

pub fn Dance.stomp(edit self, stomp: Stomp) {
  // Until a bow, the ear is given each stomp, once and as it fell.
  claim Ear.hear.calls.size == if old @has_bowed() { 0 } else { 1 }
  claim before Ear.hear(_, heard) { identical(heard, stomp) }

  // After one, a stomp is only counted.
  claim if old @has_bowed() {
    identical(self, Dance { ..old self, stomp_count: @stomp_count })
  }

  claim @has_bowed() == old @has_bowed()

  // The page would never hear of a beat that was played here.
  claim identical(@played(), old @played()) and @is_over == old @is_over

  // The score is told of every change of leader.
  claim if @band is some(band) and @ear.leader() is some(leader) {
    old @band is some(earlier) and band.score.has_noted(leader.meter(), earlier.score)
  }

  @stomp_count += 1
  if @has_bowed() { return }
  @ear.hear(stomp)
  leader = @ear.leader() else return
  if edit @band is some(band) { band.note_leader(leader.meter()) }
}

// Returns all that the band plays up to a time, beyond what it has played already.
pub fn Dance.advance(edit self, until: F64) -> List<Cue> {
  // Each beat that the band plays is handed over, once and in order.
  claim identical(@played(), old @played() + result.flat_map(cue => cue.entries()))

  // A band ends with one closing chord, at a bar line, and plays nothing after it.
  claim if old @is_over { @is_over and result.is_empty() }
  claim every i in 0..result.size - 1 { result[i] is :beat(_) }
  claim if @band is some(band) and not old @is_over {
    @is_over == (result.last() is some(:closing_chord(_)))
      and if @is_over { band.score.is_at_bar_line() }
  }

  // After a bow, the band never stumbles or begins another bar. With none, it never acts as if
  // there had been one.
  claim @has_bowed() == old @has_bowed()
  claim every cue in result { suits(cue, @has_bowed()) }

  // Someone who's still dancing isn't forgotten while they wait for the band.
  claim if @is_over and not old @is_over and @band is none { @ear.has_stopped_by(until) }

  // Only a stomp adds to the record of who led a bar.
  claim if old @band is some(earlier) {
    @band is some(band) and band.score.keeps_leaders_of(earlier.score)
  }

  // Between bars, the band holds a chord sooner than fall silent.
  claim if not @is_over { not @is_dead_at(until) }

  // No beat is held back for a later call.
  claim @is_over or last Dance.next_cue returned none

  var cues = List<Cue>()
  while not @is_over {
    cue = @next_cue(until) else break
    @is_over = cue is :closing_chord(_)
    if @is_over { @closed_at = cue.time() }
    cues.push(cue)
  }

  if @band is none and @ear.last_stomp is some(last) and until > last.time + forgotten_after_ms {
    if @ear.has_stopped_by(until) { @is_over = true }
  }

  cues
}

fn Dance.next_cue(edit self, until: F64) -> Cue? {
  claim match result {
    some(cue) => @band is not none and identical(@played(), old @played() + cue.entries())
    none => not @is_dead_at(until)
  }

  // If it plays nothing, all that it can have done is begin to hold a chord.
  claim if result is none {
    match (old @band, @band) {
      (some(earlier), some(band)) =>
        identical(band.score, earlier.score) and identical(band.latest, earlier.latest)
      else => identical(self, old self)
    }
  }

  claim if result is some(:closing_chord(_)) { @band is some(band) and band.score.is_at_bar_line() }
  claim if old @band is some(earlier) {
    @band is some(band) and band.score.keeps_leaders_of(earlier.score)
  }

  claim @has_bowed() == old @has_bowed()
  claim if result is some(cue) { suits(cue, @has_bowed()) }
  claim identical(self, Dance { ..old self, band: @band })

  if edit @band is some(band) { return band.play_next(@ear, until) }
  @band = strike_up(@ear, until)
  :beat(try @band?.latest)
}
