// A player and a listener, for the page tests.
import test_tabs { BrowserTab, css, wait }
import ./music/arrangement { Note }
import ./rules/step { Foot }
import ./sound/speaker { Speaker }

pub data Recorder { stomps: List<Foot> = [], notes: List<Note> = [], wakes: Int = 0 }

pub Recorder is Speaker {
  fn tune_up(self) {}
  fn wake(edit self) { @wakes += 1 }
  fn stomp(edit self, foot: Foot) { @stomps.push(foot) }
  fn play(edit self, notes: [Note]) { @notes.extend(notes) }
}

// Presses each key in turn, a beat apart. A dot is a beat with no key.
pub fn tread(tab: BrowserTab, keys: Str, period: Duration = 400ms) {
  for key in keys.chars {
    if key != '.' { tab.press("{key}") }
    wait(period)
  }
}

pub fn says(tab: BrowserTab) -> Text { tab.texts(css(".caption")).join("") }
