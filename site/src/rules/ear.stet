// The band's ear. It keeps a few dozen guesses at the step and the tempo, and after each stomp it
// weighs them again by how well they explain it.
import ./guess { Guess, fresh_guesses }
import ./meter { Meter }
import ./step { Stomp }

const most_guesses = 48

// The chance, at any one stomp, that the dancer has begun something new.
const change_odds = 0.02

// Stomps that are closer than this are one jump with both feet.
const jump_ms = 70.0

// However quick the dance, a silence as short as this isn't the end of it.
const least_patience_ms = 900.0

// How far each stomp moves the confidence toward its own verdict.
const confidence_gain = 0.16

pub type Percent = Int where 0 <= it <= 100

pub type Ear {
  // The likeliest comes first, and their weights add up to 1.
  pub readonly guesses: List<Guess> = [],
  pub readonly last_stomp: Stomp? = none,
  sureness: F64 = 0.0,
}

pub fn Ear.new() -> Ear { Ear {} }

// This grows while the stomps land where they were expected, and one meter explains them.
pub fn Ear.confidence(self) -> Percent { (100.0 * @sureness).round().to_int_clamped(0, 100) }

// How much of the weight is on a meter, from 0 to 1.
pub fn Ear.share(self, meter: Meter) -> F64 {
  @guesses.sum(guess => if guess.meter() == meter { guess.weight } else { 0.0 })
}

// The likeliest guess of the meter that has the most weight.
pub fn Ear.leader(self) -> Guess? { @best_in(try Meter.all.max_by(meter => @share(meter))) }

// One guess for each tempo at which the dance might be in this meter, with the likeliest first.
pub fn Ear.tempos(self, meter: Meter) -> List<Guess> {
  pooled(@guesses.filter(guess => guess.meter() == meter), (a, b) => share_a_tempo(a, b))
}

fn Ear.best_in(self, meter: Meter) -> Guess? {
  @guesses.first_where(guess => guess.meter() == meter)
}

// Whether the dancer has stopped, supposing that there's no other stomp before this time.
pub fn Ear.has_stopped_by(self, time: F64) -> Bool {
  // Several of the band's claims rest on this, so it mustn't give up on someone who just stomped.
  claim if result and @leader() is not none and @last_stomp is some(stomp) {
    time - stomp.time > 900.0
  }

  (some(last), some(leader)) = (@last_stomp, @leader()) else return true
  time - last.time > max(leader.patience(), least_patience_ms)
}

pub fn Ear.hear(edit self, stomp: Stomp) {
  if @last_stomp is some(previous) {
    if stomp.time - previous.time < jump_ms { return }
    foreseen = @guesses.sum(guess => guess.weight * guess.foresight(stomp))
    fresh = fresh_guesses(previous, stomp, change_odds, @leader()?.period)
    @guesses = likeliest(@guesses.flat_map(guess => guess.explanations(stomp)) + fresh)
    @sureness += confidence_gain * (foreseen * @clarity() - @sureness)
  }

  @last_stomp = stomp
}

// How plain the meter is, from 0 to 1.
fn Ear.clarity(self) -> F64 {
  leader = @leader() else return 0.0
  @share(leader.meter()) * (if leader.step.has_accents() { 1.0 } else { 0.6 })
}

// Guesses that have come to agree are pooled, so that they can't crowd out the real rivals.
fn likeliest(candidates: [Guess]) -> List<Guess> {
  kept = pooled(candidates, (a, b) => agree(a, b))
  total = kept.sum(guess => guess.weight)
  kept.map(guess => Guess { ..guess, weight: guess.weight / total })
}

// The likeliest of each group stands for it, and gets the weight of them all.
fn pooled(guesses: [Guess], are_alike: fn(Guess, Guess) -> Bool) -> List<Guess> {
  var kept = List<Guess>()
  for guess in guesses.sorted_by(it => -it.weight) {
    if kept.find_where(other => are_alike(other, guess)) is some(at) {
      kept[at].weight += guess.weight
    } else if kept.size < most_guesses {
      kept.push(guess)
    }
  }

  kept.sorted_by(guess => -guess.weight)
}

fn agree(a: Guess, b: Guess) -> Bool {
  is_same_beat = a.beat == b.beat and (a.time - b.time).abs() < 0.15 * a.period
  a.step == b.step and is_same_beat and share_a_tempo(a, b)
}

fn share_a_tempo(a: Guess, b: Guess) -> Bool { (a.period - b.period).abs() < 0.12 * a.period }
