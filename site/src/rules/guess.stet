// One guess at what the player is dancing, and the ways in which it can explain the next stomp.
import math { tau }
import ./meter { Meter }
import ./step { Foot, Step, Stomp }

// The quickest and slowest beats that the band can play, which are 500 and 40 a minute.
const shortest_period = 120.0
const longest_period = 1500.0

// How often a dancer is expected to slip in each way.
const wrong_foot_odds = 0.04
const missed_step_odds = 0.05
const stray_stomps_per_ms = 0.00004

const most_missed_steps = 2

// How much of a timing error goes into the beat's time, and how much into the tempo. The second is
// what lets a guess follow a rush.
const time_gain = 0.65
const period_gain = 0.25

pub data Guess {
  step: Step,
  // The beat of the step's pattern that was last stomped, and when that beat fell.
  beat: Int,
  time: F64,
  // The time from one beat to the next.
  period: F64,
  weight: F64,
  // How many stomps it has matched. A young guess is less sure of its tempo.
  age: Int = 1,
}

pub fn Guess.meter(self) -> Meter { @step.meter }

pub fn Guess.tempo(self) -> Int { tempo_of(@period) }

// A tempo is in beats a minute.
pub fn tempo_of(period: F64) -> Int { (60_000.0 / period).round().to_int_clamped() }

// When the first beat falls that's no earlier than a time.
pub fn Guess.beat_from(self, earliest: F64) -> F64 { @time + F64(@beats_until(earliest)) * @period }

// The same, for the first beat of a bar.
pub fn Guess.downbeat_from(self, earliest: F64) -> F64 {
  ahead = @beats_until(earliest)
  rest_of_bar = (-@beat - ahead).floor_mod(@meter().beats)
  @time + F64(ahead + rest_of_bar) * @period
}

fn Guess.beats_until(self, time: F64) -> Int { ((time - @time) / @period).ceil().to_int_clamped() }

// How long a silence can be put down to missed steps.
pub fn Guess.patience(self) -> F64 { (F64(@coming_stomps()[most_missed_steps]) + 0.5) * @period }

// The stomp may be a stray one, the next of the step, or a later one after some were missed.
pub fn Guess.explanations(self, stomp: Stomp) -> List<Guess> {
  var found: List<Guess> = [Guess { ..self, weight: @weight * stray_stomps_per_ms }]
  for missed, ahead in @coming_stomps() {
    found.push(@moved_to(stomp, ahead, missed_step_odds.powi(missed)))
  }

  found
}

// This is 1 if the stomp came on the right foot and near the right time, and 0 if it didn't. It's
// in between if the guess has to suppose that steps were missed.
pub fn Guess.foresight(self, stomp: Stomp) -> F64 {
  missed = @coming_stomps().find_where(ahead => {
    @step.foot(@beat + ahead) == stomp.foot and @error(stomp, ahead).abs() < 2.0 * @spread(ahead)
  })

  0.35.powi(missed else return 0.0)
}

// How many beats ahead each of the next few stomps is.
fn Guess.coming_stomps(self) -> List<Int> {
  var coming = List<Int>(), ahead = 0
  for _ in 0..=most_missed_steps {
    ahead += @step.gap_after(@beat + ahead)
    coming.push(ahead)
  }

  coming
}

fn Guess.error(self, stomp: Stomp, ahead: Int) -> F64 { stomp.time - @time - F64(ahead) * @period }

// How far from the beat a person's stomp typically lands.
fn Guess.spread(self, ahead: Int) -> F64 { (0.06 * @period * F64(ahead).sqrt()).hypot(24.0) }

fn Guess.moved_to(self, stomp: Stomp, ahead: Int, odds: F64) -> Guess {
  beat = (@beat + ahead) % @step.pattern.size
  error = @error(stomp, ahead)
  youth = 1.0 / F64(@age + 1)
  period = @period + max(period_gain, youth) * error / F64(ahead)
  timing_odds = bell_curve(error, @spread(ahead) * (1.0 + youth))
  Guess {
    step: @step,
    beat,
    time: stomp.time - (1.0 - time_gain) * error,
    period: period.clamp(shortest_period, longest_period),
    weight: @weight * odds * timing_odds * foot_odds(@step, beat, stomp.foot),
    age: @age + 1,
  }
}

// Returns every way in which two stomps could be the start of a step. Their weights share out
// `odds`. Someone who changes step usually keeps their tempo, so that's favored if there is one.
pub fn fresh_guesses(first: Stomp, second: Stomp, odds: F64, old_period: F64?) -> List<Guess> {
  var found = List<Guess>()
  for step in Step.all {
    for start in 0..step.pattern.size {
      gap = step.gap_after(start)
      period = (second.time - first.time) / F64(gap)
      if step.foot(start) is none or not (shortest_period <= period <= longest_period) { continue }

      beat = (start + gap) % step.pattern.size
      start_odds = if start == 0 { 0.7 } else { 0.3 / F64(step.pattern.size - 1) }
      feet_odds = foot_odds(step, start, first.foot) * foot_odds(step, beat, second.foot)
      timing_odds = period_odds(period, old_period) / F64(gap)
      weight = odds * step.odds * start_odds * feet_odds * timing_odds
      found.push(Guess { step, beat, time: second.time, period, weight })
    }
  }

  found
}

fn period_odds(period: F64, old_period: F64?) -> F64 {
  any_tempo = 1.0 / (period * (longest_period / shortest_period).ln())
  kept = old_period else return any_tempo
  0.3 * any_tempo + 0.7 * bell_curve(period - kept, 0.12 * kept)
}

fn foot_odds(step: Step, beat: Int, foot: Foot) -> F64 {
  if step.foot(beat) == foot { 1.0 - wrong_foot_odds } else { wrong_foot_odds }
}

fn bell_curve(error: F64, spread: F64) -> F64 {
  (-0.5 * (error / spread).powi(2)).exp() / (spread * tau.sqrt())
}
