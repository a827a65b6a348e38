// Turns what the band has played into calls of the speaker, and leaves out what's too late.
import ../music/arrangement { Note }
import ../rules/band { Band, Cue }
import ./speaker { Speaker }

// After the page has been frozen, the notes that it slept through are dropped.
pub const stale_ms = 150.0

// A held chord is only ever asked for this far ahead, so a page that freezes can't leave it
// ringing.
const hold_ahead_ms = 500.0

// Puts the band's times on the page's clock.
pub data Timing { origin: F64, last_stomp: F64 }

pub fn Timing.due(self, time: F64) -> F64 { @origin + time }

// A stomp may show that a beat has just gone by, and that can't sound before the stomp does.
fn Timing.start(self, time: F64) -> F64 { @origin + max(time, @last_stomp) }

fn Timing.timely(self, notes: [Note], present: F64) -> List<Note> {
  claim identical(
    result,
    notes
      .filter(note => @origin + note.time >= present - 150.0)
      .map(note => Note { ..note, time: @origin + max(note.time, @last_stomp) }),
  )

  notes
    .filter(note => @due(note.time) >= present - stale_ms)
    .map(note => Note { ..note, time: @start(note.time) })
}

pub fn sound(cues: [Cue], timing: Timing, present: F64) {
  // The speaker gets every note, once and in order, apart from those that are over 150 ms late.
  claim identical(
    Speaker.play.calls.map(call => call.args.notes),
    cues.map(cue => timing.timely(arrangement.notes(cue), present)),
  )

  for cue in cues { Speaker.play(timing.timely(arrangement.notes(cue), present)) }
}

pub fn sound_hold(cues: [Cue], band: Band?, timing: Timing, present: F64) {
  // Whatever the band plays next ends its chord, even if that's too late to be sounded itself.
  claim Speaker.let_go.calls.size == if cues.is_empty() { 0 } else { 1 }
  claim before Speaker.let_go(time) {
    identical(cues.first().map(cue => timing.start(cue.time())), some(time))
      and Speaker.hold never called
  }

  // A chord sounds just while the band is holding, and is never asked for over half a second ahead.
  claim Speaker.hold.calls.size == if band?.held_from is none { 0 } else { 1 }
  claim before Speaker.hold(_, from, until) {
    identical(band?.held_from.map(time => timing.origin + time), some(from))
      and identical(until, present + 500.0)
  }

  if cues.first() is some(cue) { Speaker.let_go(timing.start(cue.time())) }
  if band is some(holding) and holding.held_from is some(from) {
    chord = arrangement.held_chord(holding.latest)
    Speaker.hold(chord, timing.due(from), present + hold_ahead_ms)
  }
}
