// A gift stays within reach for the whole visit.
import test_tabs { BrowserTab, css, open_tab, wait }
import ./player { Recorder, says, shelf, tread }
import ./replay { closing_chords, uncork_it }
import ./sound/speaker { Speaker }

with test_tabs, Speaker = Recorder {}

// An earlier page made this link, of a waltz that has a bow at 15.7 seconds and its chord at 16.8.
const bowed_waltz =
  "/#xGE6dQGWAZYBASKggwEoAADBDFDBDFDADFDBDFDBDFDADFDBDFDBDFDADFDBDFDBDFDADFDBDFDBDFDA"
    + "DFDBDFDBDFDADFDBDFDBDFDADFDBDFDBDFDADFDBDFDBDFDADFDBDFDBDFDADFDBDFDBDFDADFDBDFDBDFDADFDBDFDBDFD"
    + "ADFAo1PoAUA"

const waltz_label = "A gift; Lively Waltz Noir; 11 bars in three; 150 beats a minute"
const invitation = "A gift! Uncork it to hear the dance."

fn label(tab: BrowserTab) -> Text {
  tab.texts(css(".label .gift, .label h2, .label p")).join("; ")
}

fn open(address: Str) -> BrowserTab {
  tab = open_tab(address)
  tab.set_frame_rate(2)
  tab
}

fn finish_a_polka(tab: BrowserTab) {
  tread(tab, "fj".repeat(7))
  wait(5s)
}

test "a gift asks to be uncorked, and can be opened again after a stomp has put it away" {
  set_time_limit(120s)
  tab = open(bowed_waltz)
  expect says(tab) == invitation and label(tab) == waltz_label
  tab.press("f")
  expect label(tab) == "" and says(tab).starts_with("The neighbors are listening.")
  wait(6s)
  finish_a_polka(tab)
  tab.click("Open the gift")
  expect label(tab) == waltz_label and says(tab) == invitation

  start = uncork_it(tab)
  wait(20s)
  expect Speaker.bottled.size == 40 and closing_chords(start) == [16_800.0] and shelf(tab) == "6"
  tab.click("Open the gift")
  tab.click("Keep")
  expect shelf(tab) == "11* 6"

  tab.click("Open the gift")
  for key in ["f", "j"] { tab.press(key) }
  expect Speaker.stomps == [:heavy, :light]
}

test "a gift that's pasted during a replay is still up when that ends" {
  set_time_limit(120s)
  tab = open("/")
  finish_a_polka(tab)
  _ = uncork_it(tab)
  wait(2s)
  tab.visit(bowed_waltz)
  expect tab.is_visible("Stop") and says(tab) == "Uncorked. Stomp to take over."
  wait(10s)
  expect label(tab) == waltz_label and says(tab) == invitation
}
