// A player and a listener, for the page tests.
import test_tabs { BrowserTab, css, open_blank_tab, wait }
import ./music/arrangement { Note, Tone }
import ./rules/step { Foot, Stomp }
import ./sound/speaker { Speaker }

pub data HeldChord { tones: List<Tone>, from: F64, until: F64 }

pub shared type Recorder {
  pub stomps: List<Foot> = [],
  pub bottled: List<Stomp> = [],
  pub notes: List<Note> = [],
  pub holding: HeldChord? = none,
  pub held: List<HeldChord> = [],
  pub wakes: Int = 0,
  pub is_asleep: Bool = false,
}

pub Recorder is Speaker {
  fn tune_up(self) {}
  fn wake(edit self) { @wakes += 1 }
  fn is_awake(self) -> Bool { not @is_asleep }
  fn stomp_at(edit self, stomp: Stomp) { @bottled.push(stomp) }
  fn take_back(edit self, after: F64) { @bottled.retain(stomp => stomp.time <= after) }
  fn stomp(edit self, foot: Foot) { @stomps.push(foot) }
  fn play(edit self, notes: [Note]) { @notes.extend(notes) }

  fn hold(edit self, chord: [Tone], from: F64, until: F64) {
    @holding = HeldChord { tones: chord, from, until }
  }

  fn let_go(edit self, time: F64) {
    if @holding.take() is some(chord) { @held.push(HeldChord { ..chord, until: time }) }
  }
}

// Presses each key in turn, a beat apart. A dot is a beat with no key.
pub fn tread(tab: BrowserTab, keys: Str, period: Duration = 400ms) {
  for key in keys.chars {
    if key != '.' { tab.press("{key}") }
    wait(period)
  }
}

pub fn says(tab: BrowserTab) -> Text { tab.texts(css(".caption")).join("") }

pub fn take_down(tab: BrowserTab, place: Int) {
  tab.click(css(".shelf button:nth-child({place + 1})"))
}

// Each bottle is known by its number of bars, and a star marks one that's kept.
pub fn shelf(tab: BrowserTab) -> Text {
  var found = List<Text>()
  for place in 0..tab.count(css(".shelf button")) {
    take_down(tab, place)
    is_marked = tab.count(css(".shelf button:nth-child({place + 1}) .kept")) == 1
    expect tab.is_checked("Keep") == is_marked
    found.push(tab.texts(css(".label p"))[0].cut(' ').0 + (if is_marked { "*" } else { "" }))
  }

  found.join(" ")
}

// These are as the page saved them before there was Keep.
pub fn open_old_cellar(bars: [Int], browser: Str = "tab") -> BrowserTab {
  tab = open_blank_tab(browser: browser)
  label = `{"layers":[{"meter":"two","bars":?}],"first_tempo":99,"last_tempo":99}`
  tab.store(:local, "cellar", "[{bars.map(count => label.replace("?", "{count}")).join(",")}]")
  tab.visit("/")
  tab
}
