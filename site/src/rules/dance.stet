// One dance, from the first stomp to the closing chord.
import ./band { Band, Cue, strike_up }
import ./ear { Ear }
import ./step { Stomp }

// A dance that no neighbor has joined is forgotten after this much silence.
const forgotten_after_ms = 4000.0

pub type Dance {
  pub readonly ear: Ear = Ear(),
  pub readonly band: Band? = none,
  pub readonly stomp_count: Int = 0,
  pub readonly is_over: Bool = false,
}

pub fn Dance.new() -> Dance { Dance {} }

pub fn Dance.stomp(edit self, stomp: Stomp) {
  // The score is told of every change of leader.
  claim if @band is some(band) and @ear.leader() is some(leader) {
    band.score.bars[band.score.bars.size - 1].leaders.last() == leader.meter()
  }

  @stomp_count += 1
  @ear.hear(stomp)
  leader = @ear.leader() else return
  if edit @band is some(band) { band.note_leader(leader.meter()) }
}

// Returns all that the band plays up to a time, beyond what it has played already.
pub fn Dance.advance(edit self, until: F64) -> List<Cue> {
  var cues = List<Cue>()
  while not @is_over {
    cue = @next_cue(until) else break
    @is_over = cue is :closing_chord(_)
    cues.push(cue)
  }

  if @band is none and @ear.last_stomp is some(last) and until > last.time + forgotten_after_ms {
    @is_over = true
  }

  cues
}

fn Dance.next_cue(edit self, until: F64) -> Cue? {
  if edit @band is some(band) { return band.play_next(@ear, until) }
  @band = strike_up(@ear, until)
  :beat(try @band?.latest)
}
