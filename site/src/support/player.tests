// What a player does on the page, and reads there. A page opens at 0, so a dance that begins at
// once is timed from its first stomp.
import test_tabs { BrowserTab, css, open_tab, wait }
import ../sound/speaker { Speaker }
import ./listener { Recorder }

with test_tabs, Speaker = Recorder {}

// A replay's first stomp comes this long after Uncork.
const lead_in = 80ms

// A test skips from one timer to the next, but has to draw every frame, and that's most of its
// time. Frames move only the pictures, so a test that doesn't watch those can do with few.
pub fn lower_frame_rate(tab: BrowserTab) { tab.set_frame_rate(2) }

// Opens the page at that lower rate.
pub fn open_page(address: Str = "/", browser: Str = "tab") -> BrowserTab {
  tab = open_tab(address, browser: browser)
  lower_frame_rate(tab)
  tab
}

// Presses each key in turn, a beat apart. A dot is a beat with no key.
pub fn tread(tab: BrowserTab, keys: Str, period: Duration = 400ms) {
  for key in keys.chars {
    if key != '.' { tab.press("{key}") }
    wait(period)
  }
}

// Each key comes this many milliseconds after the one before.
pub fn press_after(tab: BrowserTab, keys: [(Int, Str)]) {
  for (gap, key) in keys {
    wait(Duration.from_ms(gap))
    tab.press(key)
  }
}

// Dances on a new page, and returns 100 ms after the last stomp.
pub fn dance(keys: Str) -> BrowserTab {
  tab = open_page()
  tread(tab, keys[..keys.size - 1])
  tread(tab, keys[keys.size - 1..], period: 100ms)
  tab
}

// Dances, and leaves the band to stumble to its end.
pub fn finish(tab: BrowserTab, keys: Str, period: Duration = 400ms) {
  lower_frame_rate(tab)
  tread(tab, keys, period: period)
  wait(5s)
}

// Does that on a new page, and returns with the dance's label up.
pub fn bottle(keys: Str) -> BrowserTab {
  tab = open_page()
  finish(tab, keys)
  tab
}

pub fn take_down(tab: BrowserTab, place: Int) {
  tab.click(css(".shelf button:nth-child({place + 1})"))
}

// Returns as the first stomp falls, with the time of that and with the speaker's past forgotten.
pub fn uncork_it(tab: BrowserTab) -> F64 {
  Speaker.stomps.clear()
  Speaker.bottled.clear()
  Speaker.notes.clear()
  Speaker.held.clear()
  tab.click("Uncork")
  wait(lead_in)
  Speaker.bottled[0].time
}

// Returns the link's path and fragment.
pub fn copy_link(tab: BrowserTab) -> Text {
  tab.click("Copy link")
  expect tab.is_visible("Link copied")
  (page, some(sent)) = (tab.copied() else "").cut('#') else panic("no bottle was copied")
  expect page.starts_with("http") and page.ends_with("/")
  "/#{sent}"
}

// The line under the vat.
pub fn says(tab: BrowserTab) -> Text { tab.texts(css(".caption")).join("") }

// The words on the label that's up, or on whatever has its place.
pub fn label_text(tab: BrowserTab) -> Text {
  tab.texts(css(".label .gift, .label h2, .label p")).join("; ")
}

// Each bottle is known by its number of bars, and a star marks one that's kept.
pub fn shelf(tab: BrowserTab) -> Text {
  var found = List<Text>()
  for place in 0..tab.count(css(".shelf button")) {
    take_down(tab, place)
    is_marked = tab.count(css(".shelf button:nth-child({place + 1}) .kept")) == 1
    expect tab.is_checked("Keep") == is_marked
    found.push(tab.texts(css(".label p"))[0].cut(' ').0 + (if is_marked { "*" } else { "" }))
  }

  found.join(" ")
}
