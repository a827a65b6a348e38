// A speaker that records what the page asks of it, and ways to read that back.
import ../music/arrangement { Note, Tone }
import ../rules/step { Foot, Stomp }
import ../sound/speaker { Speaker }

with Speaker = Recorder {}

pub data HeldChord { tones: List<Tone>, from: F64, until: F64 }

pub shared type Recorder {
  pub stomps: List<Foot> = [],
  pub bottled: List<Stomp> = [],
  pub notes: List<Note> = [],
  pub holding: HeldChord? = none,
  pub held: List<HeldChord> = [],
  pub wakes: Int = 0,
  pub is_asleep: Bool = false,
}

pub Recorder is Speaker {
  fn tune_up(self) {}
  fn wake(edit self) { @wakes += 1 }
  fn is_awake(self) -> Bool { not @is_asleep }
  fn stomp_at(edit self, stomp: Stomp) { @bottled.push(stomp) }
  fn take_back(edit self, after: F64) { @bottled.retain(stomp => stomp.time <= after) }
  fn stomp(edit self, foot: Foot) { @stomps.push(foot) }
  fn play(edit self, notes: [Note]) { @notes.extend(notes) }

  fn hold(edit self, chord: [Tone], from: F64, until: F64) {
    @holding = HeldChord { tones: chord, from, until }
  }

  fn let_go(edit self, time: F64) {
    if @holding.take() is some(chord) { @held.push(HeldChord { ..chord, until: time }) }
  }
}

// The band's notes, in whole milliseconds from `start`.
pub fn notes_from(start: F64) -> List<Note> {
  Speaker.notes.map(note => Note { ..note, time: (note.time - start + 0.001).round() })
}

// The closing chord's bass note is the only one of this length.
pub fn closing_chords(start: F64) -> List<F64> {
  notes_from(start).filter(it => it.voice == :bass and it.length == 1400.0).map(it => it.time)
}

// A bottle's stomps, in whole milliseconds from `start`.
pub fn bottled_from(start: F64) -> List<(Int, Foot)> {
  Speaker.bottled.map(stomp => ((stomp.time - start).round().to_int_clamped(), stomp.foot))
}
