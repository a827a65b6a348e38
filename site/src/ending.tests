// What happens from a bow until its label is up. Times count from a dance's first stomp.
import test_tabs { BrowserTab, css, open_tab, wait }
import ./bow { dance, press_after }
import ./player { Recorder, says, shelf, take_down }
import ./replay { closing_chords, notes_from, uncork_it }
import ./sound/speaker { Speaker }

with test_tabs, Speaker = Recorder {}

// Returns at its bow, which is at 15.7 seconds. The chord is at 16.8.
fn dance_the_bowed_waltz() -> BrowserTab {
  tab = dance("fjj".repeat(13) + "f")
  tab.press("b")
  tab
}

// The bowed waltz is the oldest of ten, and its label is up.
fn fill_the_cellar() -> BrowserTab {
  tab = dance_the_bowed_waltz()
  wait(4s)
  saved = tab.stored(:unsent, "cellar") else panic("the waltz was saved")
  polka = `{"layers":[{"meter":"two","bars":5}],"first_tempo":99,"last_tempo":99},`
  tab.store(:unsent, "cellar", "[" + polka.repeat(9) + saved[1..])
  take_down(tab, 9)
  tab
}

test "stamping along with a replay's last bar costs no bottle" {
  set_time_limit(120s)
  tab = fill_the_cellar()
  start = uncork_it(tab)
  press_after(tab, [(15_900, "f")])
  wait(100ms)
  expect Speaker.stomps.size == 1 and says(tab) == "Last bar…"
  press_after(tab, [(700, "f")])
  expect Speaker.stomps.size == 2
  press_after(tab, [(800, "f")])
  expect Speaker.stomps.size == 3
  wait(10s)
  expect closing_chords(start) == [16_800.0] and shelf(tab) == "5 5 5 5 5 5 5 5 5 11"
}

test "a stomp before a replay's bow still takes over" {
  set_time_limit(120s)
  tab = fill_the_cellar()
  _ = uncork_it(tab)
  press_after(tab, [(15_000, "f")])
  expect not tab.is_visible("Stop")
  wait(10s)
  expect says(tab).starts_with("And that's the dance.") and shelf(tab) == "12 5 5 5 5 5 5 5 5 5"
}

test "a stomp after bowing out of Show me fills no bottle" {
  set_time_limit(120s)
  tab = open_tab("/")
  tab.set_frame_rate(2)
  tab.click("Show me three")
  press_after(tab, [(10_000, "b")])
  stomped = Speaker.stomps.size
  press_after(tab, [(10, "f")])
  expect Speaker.stomps.size == stomped + 1
  wait(10s)
  expect closing_chords(0.0).size == 1 and says(tab) == "Bravo! Stomp to start another."
  expect shelf(tab) == ""
}
