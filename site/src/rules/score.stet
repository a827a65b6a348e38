// The record of what the band has played. The band takes its meter and its place in the bar from
// here, so the claims below hold however wild the guesses about tempo and meter may be.
import ./meter { Meter }

pub data Bar {
  meter: Meter,
  // When each beat fell, in milliseconds.
  beats: List<F64>,
  // The guess that led as the bar began, and then each one that took the lead during it.
  leaders: List<Meter>,
}

fn Bar.was_led_by(self, meter: Meter) -> Bool {
  claim result == (@leaders.size > 0 and every leader in @leaders { leader == meter })

  not @leaders.is_empty() and @leaders.all(leader => leader == meter)
}

// A beat as the score has it, where `place` counts from 0 at the start of its bar.
pub spec data Entry { meter: Meter, place: Int, time: F64 }

spec fn Bar.entries(self) -> List<Entry> {
  range_list(0, @beats.size).map(place => Entry { meter: @meter, place, time: @beats[place] })
}

// The last bar is the one that's being played, and all the others are completed.
pub type Score { pub readonly bars: List<Bar> }
  claim @bars.size > 0
  // Every completed bar holds exactly its meter's number of beats, and no bar ever holds more.
  claim every i in 0..@bars.size - 1 { @bars[i].beats.size == @bars[i].meter.beats }
  claim every bar in @bars { 1 <= bar.beats.size <= bar.meter.beats }
  claim every bar in @bars { bar.leaders.size > 0 }
  // A bar is in a new meter only if that meter led all through the two bars before it.
  claim every i in 1..@bars.size {
    if @bars[i].meter != @bars[i - 1].meter {
      i >= 2 and @bars[i - 1].was_led_by(@bars[i].meter) and @bars[i - 2].was_led_by(@bars[i].meter)
    }
  }

// Plays the first beat, in the meter that leads.
pub fn Score.new(leader: Meter, time: F64) -> Score {
  claim result.bars.size == 1 and result.meter() == leader and result.beats_played() == 1
  claim identical(result.entries(), [Entry { meter: leader, place: 0, time }])
  claim result.bars[0].leaders == [leader]

  Score { bars: [Bar { meter: leader, beats: [time], leaders: [leader] }] }
}

// Every beat that has been played, in order.
pub spec fn Score.entries(self) -> List<Entry> { @bars.flat_map(bar => bar.entries()) }

// The guess that the score last heard was leading.
pub spec fn Score.leader(self) -> Meter? { @bar().leaders.last() }

// Whether the bars of an earlier score still have the leaders that they had then.
pub spec fn Score.keeps_leaders_of(self, earlier: Score) -> Bool {
  earlier.bars.size <= @bars.size
    and every i, bar in earlier.bars { @bars[i].leaders == bar.leaders }
}

fn Score.bar(self) -> read Bar { @bars[@bars.size - 1] }

pub fn Score.meter(self) -> Meter { @bar().meter }

// How many beats of the current bar have been played.
pub fn Score.beats_played(self) -> Int { @bar().beats.size }

pub fn Score.is_at_bar_line(self) -> Bool { @beats_played() == @meter().beats }

// The guess that leads, if it isn't the meter that the band is playing.
pub fn Score.rival(self) -> Meter? {
  leader = try @bar().leaders.last()
  if leader == @meter() { none } else { leader }
}

// Whether one guess, and no other, has led in each of the last few bars.
pub spec fn Score.ends_with_lead(self, meter: Meter, count: Int) -> Bool {
  count <= @bars.size and every i in @bars.size - count..@bars.size { @bars[i].was_led_by(meter) }
}

// How many whole bars running a guess has led for, counting no further than two.
pub fn Score.bars_led_by(self, meter: Meter) -> Int {
  if not @bar().was_led_by(meter) { return 0 }
  whole = if @is_at_bar_line() { @bars.size } else { @bars.size - 1 }
  if whole < 1 or not @bars[whole - 1].was_led_by(meter) { return 0 }
  if whole < 2 or not @bars[whole - 2].was_led_by(meter) { 1 } else { 2 }
}

// Whether this is a bar line, and a guess led all through this many bars before it.
pub fn Score.has_just_led(self, meter: Meter, count: Size) -> Bool {
  if not @is_at_bar_line() or @bars.size < count { return false }
  @bars[@bars.size - count..].all(bar => bar.was_led_by(meter))
}

// Whether this is an earlier score that has been told who leads. It has the same beats, and has
// forgotten no leader. If the lead hasn't changed hands, then a rival's count goes on.
pub spec fn Score.has_noted(self, leader: Meter, earlier: Score) -> Bool {
  if earlier.leader() == leader { return identical(self, earlier) }
  identical(@entries(), earlier.entries())
    and identical(@bars[..@bars.size - 1], earlier.bars[..earlier.bars.size - 1])
    and @bar().leaders == earlier.bar().leaders + [leader]
}

// Records which guess leads now. Nothing that was played is changed.
pub fn Score.note_leader(edit self, leader: Meter) {
  claim @leader() == leader and @has_noted(leader, old self)

  if @bar().leaders.last() != leader { @bars[@bars.size - 1].leaders.push(leader) }
}

// Plays one more beat. The band asks for the meter that it wants, and gets it only at a bar line,
// once that meter has led for two bars.
pub fn Score.play_beat(edit self, time: F64, wanted: Meter) {
  spec is_earned = old @is_at_bar_line() and old @ends_with_lead(wanted, 2)
  claim @meter() == if is_earned { wanted } else { old @meter() }
  claim if old @is_at_bar_line() {
    @bars.size == old @bars.size + 1 and @beats_played() == 1
  } else {
    @bars.size == old @bars.size and @beats_played() == old @beats_played() + 1
  }

  claim identical(
    @entries(),
    old @entries() + [Entry { meter: @meter(), place: @beats_played() - 1, time }],
  )
  claim @leader() == old @leader() and @keeps_leaders_of(old self)
  claim if old @is_at_bar_line() { @bar().leaders.size == 1 }
  claim every i in 0..@bars.size - 1 { identical(@bars[i], (old @bars)[i]) }

  if not @is_at_bar_line() {
    @bars[@bars.size - 1].beats.push(time)
    return
  }

  meter = if @bars_led_by(wanted) == 2 { wanted } else { @meter() }
  leader = @bar().leaders.last() else panic("every bar begins with a leader")
  @bars.push(Bar { meter, beats: [time], leaders: [leader] })
}
