import ../music/arrangement
import ./band { Beat }
import ../support/dancer { delayed, flailing, stomps }
import ./meter { Meter, is_accented }
import ./step { Foot, Step }

data Performance {
  beats: List<Beat> = [],
  closing_chords: Int = 0,
  chord: Beat? = none,
  // For each stomp, how many beats had been played before it, and the meter that led after it.
  leads: List<(Int, Meter?)> = [],
  // And the length of a beat, as the ear then heard it.
  periods: List<F64> = [],
  // When each held chord began, by the number of beats that had been played before it.
  holds: Map<Int, F64> = Map(),
  now: F64 = 0.0,
}

// As on the page, the band is asked every 20 ms for what it plays in the next 80.
fn Performance.keep_time(edit self, edit dance: Dance, until: F64) {
  while @now < until and not dance.is_over {
    @now = min(@now + 20.0, until)
    for cue in dance.advance(@now + 80.0) {
      // The page would drop a note that came any later than this.
      for note in arrangement.notes(cue) { expect @now - note.time <= 150.0 }

      match cue {
        :beat(beat) => @beats.push(beat)
        :closing_chord(chord) => {
          @closing_chords += 1
          @chord = chord
        }
      }
    }

    if dance.band is some(band) and band.held_from is some(from) { @holds[@beats.size] = from }
  }
}

// Runs a dance to its end.
fn perform(heard: [Stomp]) -> Performance {
  var dance = Dance(), performance = Performance {}
  for stomp in heard {
    performance.keep_time(edit dance, stomp.time)
    dance.stomp(stomp)
    performance.leads.push((performance.beats.size, dance.ear.leader()?.step.meter))
    performance.periods.push(dance.ear.leader()?.period else 0.0)
  }

  performance.keep_time(edit dance, performance.now + 60_000.0)
  expect dance.is_over or heard.is_empty()
  performance
}

fn Performance.between(self, from: F64, to: F64) -> List<Beat> {
  @beats.filter(beat => from - 1.0 <= beat.time < to - 1.0)
}

fn Performance.meters(self) -> List<Int> {
  var meters = List<Int>()
  for beat in @beats {
    if meters.last() != beat.meter.beats { meters.push(beat.meter.beats) }
  }

  meters
}

test "the bassist comes in on a heavy foot, and the others follow one by one" {
  beats = perform(stomps("Hll".repeat(12))).beats
  entrances = [1, 2, 3].filter_map(count => beats.first_where(beat => beat.players == count))
  expect entrances.map(beat => (beat.time.round(), beat.place))
    == [(3600.0, 0), (6000.0, 0), (8400.0, 0)]
}

// The confidence passes 40% at the seventh stomp, which comes just before a downbeat.
test "the bassist comes in for a dancer who starts slowly and rushes" {
  heard = stomps("Hl".repeat(20), period: 1400.0, rush: 0.98)
  expect perform(heard).beats[0].time.is_near(heard[6].time, 100.0)
}

type Period = Int where 120 <= it <= 1500

test "the bassist lets no downbeat go by at 40%, whether it's stomped early or late" (
  from: Period,
  to: Period,
  seed: u8,
) {
  marks = each("Hl", "Hll", "HllHlHl")
  (period, rush) = (F64(from), (F64(to) / F64(from)).pow(0.01))
  heard = stomps(
    marks.repeat(28 / marks.size),
    period: period,
    rush: rush,
    wobble: 0.03 * period,
    seed: seed,
  )

  var ear = Ear(), is_sure = List<Bool>()
  for stomp in heard {
    ear.hear(stomp)
    is_sure.push(ear.confidence() >= 40)
  }

  performance = perform(heard)
  for downbeat in marks.size..heard.size by marks.size {
    if is_sure[downbeat - 1] and is_sure[downbeat] {
      expect not performance.between(0.0, heard[downbeat + 1].time).is_empty()
    }
  }
}

test "every step that the band knows is joined, from 40 to 500 beats a minute" {
  (step, period) = (each(Step.all), each(1500.0, 400.0, 120.0))
  performance = perform(stomps(step.pattern.repeat(42 / step.pattern.size), period: period))
  expect performance.meters() == [step.meter.beats]
}

test "a few stomps bring nobody" {
  performance = perform(stomps("HlHl"))
  expect performance.beats.is_empty() and performance.closing_chords == 0
}

test "the band follows a gradual rush, or a drag" {
  heard =
    stomps(each("Hl", "Hll", "HllHlHl").repeat(42)[..84], period: 500.0, rush: each(0.99, 1.01))
  performance = perform(heard)
  expect performance.meters().size == 1
  for stomp in heard[28..] {
    expect performance.beats.any(
      beat => (beat.time - stomp.time).abs() < 0.05 * beat.period and beat.players == 3
    )
  }
}

test "for a very slow dancer, the band fills in a beat between the stomps" {
  beats = perform(stomps("Hl".repeat(10), period: 2000.0)).between(32_000.0, 36_000.0)
  expect beats.map(beat => (beat.time.round() - 32_000.0, beat.place))
    == [(0.0, 0), (1000.0, 1), (2000.0, 0), (3000.0, 1)]
}

test "the whole band plays straight through a slip, wherever it falls in the bar" {
  marks = each("Hl", "Hll", "HllHlHl").repeat(42)[..84]
  (at, slip) = (each(42..49), each(".", "..", "H", "l"))
  steady = perform(stomps(marks)).between(16_000.0, 32_000.0)
  slipped =
    perform(stomps(marks[..at] + slip + marks[at + slip.size..])).between(16_000.0, 32_000.0)
  expect slipped.size == 40
  for i, beat in slipped {
    expect beat.time.is_near(steady[i].time, 1.0)
    expect (beat.meter, beat.place, beat.players, beat.stumble)
      == (steady[i].meter, steady[i].place, 3, 0)
  }
}

test "the band follows from any meter to any other, and lands on the dancer's downbeat" {
  (first, second) = (each("Hl", "Hll", "HllHlHl"), each("Hl", "Hll", "HllHlHl"))
  if first == second { return }
  for seed in 0..5 {
    performance = perform(
      stomps(
        first.repeat(42 / first.size) + second.repeat(84 / second.size),
        wobble: 15.0,
        seed: seed,
      )
    )
    expect performance.meters() == [first.size, second.size]
    for beat in performance.between(0.0, 50_000.0) {
      count = (beat.time / 400.0).round().to_int_clamped()
      expect beat.place == count % beat.meter.beats
    }
  }
}

test "one odd bar doesn't change the meter, and the band waits to get back in step" {
  performance = perform(stomps("Hl".repeat(10) + "Hll" + "Hl".repeat(20)))
  expect performance.meters() == [2]
  expect performance.between(14_000.0, 15_600.0).map(beat => beat.place) == [0, 1, 0, 1]
}

test "when the stomping stops, the band carries on, lurches, finishes its bar and ends" {
  performance = perform(stomps("Hll".repeat(10)))
  ending = performance.between(12_000.0, 99_000.0)
  expect ending.map(beat => beat.stumble) == [0, 0, 0, 1, 2, 3]
  expect ending.map(beat => beat.time.round() - 12_000.0)
    == [0.0, 400.0, 800.0, 1200.0, 1700.0, 2000.0]
  expect performance.closing_chords == 1
}

test "a stumbling band picks itself up if the stomping comes back" {
  performance = perform(stomps("Hll".repeat(10)) + delayed(stomps("Hll".repeat(10)), 13_500.0))
  expect performance.between(13_000.0, 13_500.0).map(beat => beat.stumble) == [1]
  resumed = performance.between(23_100.0, 24_300.0)
  expect resumed.map(beat => (beat.place, beat.stumble, beat.players))
    == [(0, 0, 3), (1, 0, 3), (2, 0, 3)]
}

test "flailing drives out all but the bassist" {
  performance = perform(stomps("Hl".repeat(15)) + delayed(flailing(60, 1), 12_000.0))
  expect performance.between(11_000.0, 12_000.0).all(beat => beat.players == 3)
  expect performance.beats.last()?.players == 1
}

type Gap = Int where 0 <= it <= 1500
type Repeats = Int where 1 <= it <= 8
data Phrase { steps: List<(Gap, Foot)>, repeats: Repeats }

fn improvise(phrases: [Phrase]) -> List<Stomp> {
  var heard = stomps("Hl".repeat(5)), time = 3600.0
  for phrase in phrases {
    for _ in 0..phrase.repeats {
      for (gap, foot) in phrase.steps {
        time += F64(gap)
        heard.push(Stomp { time, foot })
      }
    }
  }

  heard
}

// This checks the brief's rules on what can be heard, without looking at the band's own score.
fn expect_lawful(heard: [Stomp]) {
  performance = perform(heard)
  beats = performance.beats
  expect performance.closing_chords == 1
  for i in 1..beats.size { expect beats[i].time - beats[i - 1].time >= 60.0 - 1e-6 }

  for played, _ in performance.holds { expect beats[played].place == 0 }

  var bar_lines = List<Int>(), at = 0
  while at < beats.size {
    meter = beats[at].meter
    for place in 0..meter.beats {
      expect (beats[at + place].place, beats[at + place].meter) == (place, meter)
    }

    if at > 0 and beats[at - 1].meter != meter {
      from = performance.leads.partition_point(lead => lead.0 <= bar_lines[bar_lines.size - 2]) - 1
      to = performance.leads.partition_point(lead => lead.0 <= at)
      expect performance.leads[from..to].all(lead => lead.1 == meter)
    }

    // At most six beats go by between bars, to the nearest beat and at the slowest tempo heard.
    if at > 0 {
      from = performance.leads.partition_point(lead => lead.0 < at) - 1
      to = performance.leads.partition_point(lead => lead.0 <= at)
      slowest = max(beats[at - 1].period, performance.periods[from..to].max() else 0.0)
      expect beats[at].time <= beats[at - 1].time + 7.5 * slowest

      // A chord is held by the time that a beat is missed. The page only asks every 20 ms.
      missed = beats[at - 1].time + 1.5 * beats[at - 1].period
      if beats[at].time > missed + 20.0 {
        expect performance.holds.get(at) is some(held_from) and held_from <= missed
      }
    }

    bar_lines.push(at)
    at += meter.beats
  }
}

test "whatever is stomped, the bars are whole and the dance ends" (phrases: List<Phrase>) {
  expect_lawful(improvise(phrases))
}

test "at any tempo, a dancer who loses the beat still hears whole bars" (
  period: Period,
  seed: u16,
) {
  beat = F64(period)
  lost = flailing(60, seed).map(stomp => Stomp { ..stomp, time: stomp.time * beat / 500.0 })
  expect_lawful(stomps("Hll".repeat(6), period: beat) + delayed(lost, 18.0 * beat))
}

type Motif = Int where 0 <= it < 6

test "in a medley, each new meter has led for two whole bars" (
  medley: List<(Motif, Repeats)>,
  seed: u8,
) {
  motifs = ["Hl", "Hll", "HllHlHl", "H.l", "H..l.l.", "H"]
  marks = medley.map(((motif, repeats)) => motifs[motif].repeat(repeats)).join("")
  expect_lawful(stomps("Hl".repeat(10) + marks, wobble: 15.0, seed: seed))
}

test "the band plays on in two until the first bar of seven comes round" {
  performance = perform(stomps("Hl".repeat(10) + "HllHlHl".repeat(4)))
  expect performance.between(8000.0, 14_000.0).map(beat => "{beat.meter.beats}").join("")
    == "2".repeat(14) + "7"
}

test "a steady four and three wins over the fiddler" {
  expect perform(stomps("HlllHll".repeat(10))).beats.last()?.players == 3
}

// These are all the ways to split seven beats into groups of two or more.
test "however seven is grouped, the whole band joins and leans on each heavy foot" {
  groups = each("7", "25", "52", "34", "43", "223", "232", "322")
  bar = groups.bytes.map(size => "H" + "l".repeat(size - '1')).join("")
  heard = stomps(each("", "Hl", "Hll", "HllHlHl").repeat(8) + bar.repeat(12))
  performance = perform(heard)
  for stomp in heard[heard.size - 28..] {
    beats = performance.between(stomp.time, stomp.time + 2.0)
    expect beats.map(beat => (beat.meter.beats, beat.players)) == [(7, 3)]
    if stomp.foot == :heavy { expect is_accented(:seven, beats[0].place) }
  }
}

// The ear doesn't know the last two of these steps. It's sure that they're in seven, but keeps
// changing its mind about where the bar begins, so the downbeat always seems to be a bar or more
// away.
test "the band changes to seven even if it can't settle on the downbeat" {
  (first, second) = (each("Hl", "Hll"), each("HlllHll", "HllHlll", "HHllHll", "HllHllH"))
  heard = stomps(first.repeat(21 / first.size) + second.repeat(8))
  expect perform(heard).meters() == [first.size, 7]
  expect_lawful(heard)
}

test "the band changes on the dancer's first downbeat after the rival's two bars" {
  (first, second) = (each("Hl", "Hll", "HllHlHl"), each("Hl", "Hll", "HllHlHl"))
  if first == second { return }

  // The dancer may break off the old step anywhere in its bar.
  turn = 42 + each(0..first.size)
  performance = perform(stomps(first.repeat(30)[..turn] + second.repeat(42 / second.size)))
  beats = performance.beats
  last_behind = performance.leads.find_last_where(lead => lead.1?.beats != second.size) else 0
  played = performance.leads[last_behind + 1].0
  bar_line = beats[played..].first_where(beat => beat.place == 0) else panic("the band plays on")

  earned = (bar_line.time / 400.0).round().to_int_clamped() + 2 * first.size
  due = earned + (turn - earned).floor_mod(second.size)
  change = beats.first_where(beat => beat.meter.beats == second.size)
  expect change.map(beat => (beat.time / 400.0).round()) == F64(due)
}

fn Performance.fiddle_joins_at(self) -> F64 {
  @beats.first_where(beat => beat.players == 3)?.time else panic("the fiddler never joined")
}

// The long group begins on beat `long` of each of the dancer's bars.
fn expect_whole_band(heard: [Stomp], meter: Meter, long: Int, period: F64, from: F64) {
  beats = perform(heard).between(from, heard[heard.size - 1].time)
  expect beats.size >= 2 * meter.beats
  first = (beats[0].time / period).round().to_int_clamped()
  expect beats[0].time < from + 1.5 * period
  for i, beat in beats {
    expect (beat.meter, beat.players) == (meter, 3)
    expect beat.place == (first + i - long) % meter.beats
    expect beat.time.is_near(F64(first + i) * period, 0.25 * period)
  }
}

test "a long, short, short wins the whole band in seven, and a long, short in three" {
  (marks, meter, long) = each(
    ("H..H.H.", Meter.seven, 0),
    ("l..l.l.", Meter.seven, 0),
    ("H..l.H.l..H.l.", Meter.seven, 0),
    ("H.H.H..", Meter.seven, 4),
    ("H.H", Meter.three, 0),
    ("l.l", Meter.three, 0),
  )
  heard = stomps(marks.repeat(210 / marks.size), period: 200.0)
  joined = perform(heard).fiddle_joins_at()
  expect joined <= 20_000.0
  expect_whole_band(heard, meter, long, 200.0, joined)
}

type Footing = heavy_alone | light_alone | heavy_first | light_first

// Stomps the start of each group of beats, and rests through the remainder of it.
fn accents_alone(groups: Str, footing: Footing) -> Text {
  var marks = ""
  for i, size in groups.bytes {
    is_heavy = match footing {
      :heavy_alone => true
      :light_alone => false
      :heavy_first => i % 2 == 0
      :light_first => i % 2 == 1
    }

    marks.add((if is_heavy { "H" } else { "l" }) + ".".repeat(size - '1'))
  }

  marks
}

test "the timing alone shows the meter, at any tempo and from any group of the bar" (
  period: Period,
  seed: u8,
) {
  (groups, meter, long) = each(
    ("322", Meter.seven, 0),
    ("232", Meter.seven, 2),
    ("223", Meter.seven, 4),
    ("21", Meter.three, 0),
    ("12", Meter.three, 1),
  )
  footing = each(if meter == :seven { Footing.all[..] } else { Footing.all[..2] })

  // They get twenty seconds, or twelve bars if that's longer.
  bars = max(20_000 / (period * meter.beats), 12)
  beat = F64(period)
  marks = accents_alone(groups.repeat(bars + 4), footing)
  heard = stomps(marks, period: beat, wobble: 0.03 * beat, seed: seed)
  expect_whole_band(heard, meter, long, beat, F64(bars * meter.beats) * beat)
}

test "the band follows from each taught step to one that only the timing shows" {
  (groups, meter) = each(("322", Meter.seven), ("21", Meter.three))
  footing = each(if meter == :seven { Footing.all[..] } else { Footing.all[..2] })
  (taught, period) = (each("Hl", "Hll", "HllHlHl"), each(200.0, 400.0))
  marks = taught.repeat(42 / taught.size) + accents_alone(groups.repeat(48 / groups.size), footing)
  heard = stomps(marks, period: period)
  expect_whole_band(heard, meter, 0, period, heard[42 + 36].time)
}

test "a minute of even stomps on one foot gets only the bass, in two" (period: Period, seed: u8) {
  beat = F64(period)
  marks = each("H", "l").repeat(60_000 / period)
  performance = perform(stomps(marks, period: beat, wobble: 0.03 * beat, seed: seed))
  expect performance.meters() == [2] and performance.beats.all(played => played.players == 1)
}

// Each step that the ear learns makes it a little slower to be sure of the others.
test "the fiddler joins each taught step in good time" {
  (marks, due) = each(("Hl", 8800.0), ("Hll", 9600.0), ("HllHlHl", 14_000.0))
  expect perform(stomps(marks.repeat(42 / marks.size))).fiddle_joins_at().round() <= due
}

fn Performance.widest_gap(self) -> F64 {
  List.filled_by(@beats.size - 1, i => @beats[i + 1].time - @beats[i].time).max() else 0.0
}

test "a downbeat that keeps moving never has the band let more than six beats go by" {
  expect perform(stomps("Hll".repeat(14) + "HlHHllH".repeat(6))).widest_gap().round() <= 2800.0
}

// The beats on either side of each held chord, and when it began.
fn Performance.waits(self) -> List<(F64, F64, F64)> {
  @holds.map(
    (played, from) => (@beats[played - 1].time.round(), from.round(), @beats[played].time.round())
  )
}

test "the band holds a chord while it waits for a dancer who dropped a beat" {
  in_seven = stomps("HllHlHl".repeat(6) + "HllHlH" + "HllHlHl".repeat(6))
  expect perform(in_seven).waits() == [(22_000.0, 22_200.0, 24_800.0)]
  in_three = stomps("Hll".repeat(14) + "Hl" + "Hll".repeat(10))
  expect perform(in_three).waits() == [(20_000.0, 20_200.0, 21_200.0)]
}

test "a band that plays straight through a missed step never holds, nor does it in the stumble" (
  period: Period,
  seed: u8,
) {
  marks = "Hll".repeat(14) + each("H.l", ".ll") + "Hll".repeat(6)
  beat = F64(period)
  expect perform(stomps(marks, period: beat, wobble: 0.03 * beat, seed: seed)).holds.is_empty()
}

test "a dancer who stops during a wait has the chord held until the stumble" {
  performance = perform(stomps("HllHlHl".repeat(6) + "HllHlH" + "HllHlHl" + "Hl"))
  expect performance.waits() == [(22_000.0, 22_200.0, 24_800.0)]
  expect performance.between(22_400.0, 99_000.0).map(beat => beat.stumble) == [1, 2, 3, 4, 5, 6, 7]
  expect performance.closing_chords == 1
}

test "a dancer who slows down is still waited for, through six of their own beats" {
  heard = stomps("HllHlHl".repeat(4) + "HllHlH" + "HllHlHl".repeat(5), period: 300.0, rush: 1.02)
  [(_, _, downbeat)] = perform(heard).waits() else panic("the band waits once")
  expect heard.any(stomp => stomp.foot == :heavy and stomp.time.is_near(downbeat, 100.0))
}

// Dances up to a time, and leaves the band playing.
fn dance_until(heard: [Stomp], time: F64) -> (Dance, Performance) {
  var dance = Dance(), performance = Performance {}
  for stomp in heard.filter(it => it.time <= time) {
    performance.keep_time(edit dance, stomp.time)
    dance.stomp(stomp)
  }

  performance.keep_time(edit dance, time)
  (dance, performance)
}

// Returns what the band plays after a bow. The dancer bows again after each later stomp.
fn after_bow(heard: [Stomp], bow: F64) -> Performance {
  var dance = dance_until(heard, bow).0, ending = Performance { now: bow }
  dance.bow(bow)
  for stomp in heard.filter(it => it.time > bow) {
    ending.keep_time(edit dance, stomp.time)
    dance.stomp(stomp)
    dance.bow(stomp.time)
  }

  ending.keep_time(edit dance, ending.now + 60_000.0)
  expect ending.closing_chords == 1
  ending
}

// The time of each beat, and then of the closing chord.
fn Performance.times(self) -> List<F64> {
  @beats.map(beat => beat.time.round()) + [@chord?.time.round() else panic("the band has ended")]
}

test "after a bow, the band finishes its bar evenly where it would have stumbled" {
  ending = after_bow(stomps("HllHlHl".repeat(6) + "H"), 16_900.0)
  expect ending.times() == List.filled_by(7, i => 17_200.0 + 400.0 * F64(i))
  expect ending.beats.all(beat => beat.stumble == 0)
}

test "a bow counts for the next bar only in the last 80 ms before its downbeat" {
  waltz = stomps("Hll".repeat(15))
  expect after_bow(waltz, 15_519.0).times() == [15_600.0]
  expect after_bow(waltz, 15_521.0).times() == [16_000.0, 16_400.0, 16_800.0]
}

// The bar's last beat is at 22.0 seconds, and the hold begins at 22.2.
test "in a hold, the chord comes a beat after the bar's last, or just after a later bow" {
  slip = stomps("HllHlHl".repeat(6) + "HllHlH" + "HllHlHl".repeat(2))
  for bow in [22_050.0, 22_300.0, 22_379.0] { expect after_bow(slip, bow).times() == [22_400.0] }
  for bow in [22_395.0, 22_401.0, 23_100.0, 24_700.0] {
    expect after_bow(slip, bow).times() == [bow + 20.0]
  }
}

test "there's no bow before the band plays, in a stumble or after the end" {
  waltz = stomps("Hll".repeat(14))
  (time, can_bow) =
    each((2000.0, false), (3600.0, true), (17_900.0, true), (18_200.0, false), (20_000.0, false))
  var dance = dance_until(waltz, time).0
  expect dance.can_bow() == can_bow
  dance.bow(time)
  expect dance.has_bowed() == can_bow and not dance.can_bow()
}

test "a dancer who has just rescued a stumble can bow, and the band is steady again" {
  heard = stomps("Hll".repeat(14)) + [Stomp { time: 18_100.0, foot: :heavy }]
  ending = after_bow(heard, 18_150.0)
  expect ending.times() == [18_400.0, 18_800.0, 19_200.0]
  expect ending.beats.all(beat => beat.stumble == 0)
}

type Share = Int where 0 <= it <= 40_000

test "wherever a bow falls in a wild dance, the bar is finished in time, whatever is stomped" (
  period: Period,
  seed: u16,
  moment: Share,
) {
  beat = F64(period)
  lost = flailing(60, seed).map(stomp => Stomp { ..stomp, time: stomp.time * beat / 500.0 })
  heard = stomps(each("Hll", "HllHlHl").repeat(7)[..21], period: beat) + delayed(lost, 21.0 * beat)
  bow = (16.0 + F64(moment) / 600.0) * beat
  (dance, before) = dance_until(heard, bow)
  if not dance.can_bow() { return }

  last = before.beats.last() else panic("the band is playing")
  ending = after_bow(heard, bow)
  expect ending.times() == after_bow(heard.filter(stomp => stomp.time <= bow), bow).times()
  expect ending.beats.size == last.meter.beats - 1 - last.place

  var due = last.time + last.period
  for next in ending.beats + [ending.chord else panic("the band has ended")] {
    expect if due >= bow + 20.0 { next.time == due } else { bow <= next.time <= bow + 20.0 }
    expect (next.meter, next.bar, next.players) == (last.meter, last.bar, last.players)
    due = next.time + last.period
  }

  expect ending.beats.all(played => played.stumble == 0)
}
