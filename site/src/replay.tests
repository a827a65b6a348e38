// Uncork, Stop and taking over. Times count from a dance's first stomp.
import test_tabs { css, role, wait }
import ./music/arrangement { Voice }
import ./rules/step { Foot }
import ./support/listener { Recorder, closing_chords, notes_from }
import ./support/player {
  bottle, finish, lower_frame_rate, open_page, says, shelf, take_down, tread, uncork_it,
}
import ./support/samples { five_bar_waltz, open_old_cellar, thirteen_bar_waltz }

with test_tabs, Speaker = Recorder {}

fn keys(feet: [Foot]) -> Text {
  feet.map(foot => if foot == :heavy { "f" } else { "j" }).join("")
}

fn bottled_times(start: F64) -> List<F64> {
  Speaker.bottled.map(stomp => (stomp.time - start).round())
}

fn stumble_begins(start: F64) -> F64? {
  notes_from(start).first_where(note => note.sag > 0.0)?.time
}

test "an uncorked waltz is danced as it was, and then its label is back" {
  set_time_limit(120s)
  tab = bottle(thirteen_bar_waltz)
  danced = notes_from(0.0)
  tab.reload()
  lower_frame_rate(tab)
  tab.click("Lively Waltz Noir")
  start = uncork_it(tab)
  wait(12_600ms)
  expect tab.texts(css(".hand h2, .hand p, .hand button"))
    == ["Lively Waltz Noir", "0:12 / 0:19", "Stop"]
  expect tab.count(css(".neighbor.playing")) == 3

  tab.click("Lively Waltz Noir")
  wait(6700ms)
  for control in ["Uncork", "Show me two"] { expect tab.is_disabled(control) }
  tab.click("Put the bottle back")
  wait(100ms)
  for control in ["Uncork", "Show me two"] { expect tab.is_enabled(control) }
  expect tab.texts(css(".hand p")) == ["13 bars in three", "150 beats a minute"]

  expect keys(Speaker.bottled.map(stomp => stomp.foot)) == "fjj".repeat(14)
  expect bottled_times(start) == List.filled_by(42, i => 400.0 * F64(i))
  heard = notes_from(start)
  expect heard == danced and Speaker.stomps.is_empty()
  for (voice, joins_at) in [(Voice.bass, 3600.0), (Voice.skin, 6000.0), (Voice.fiddle, 8400.0)] {
    expect heard.first_where(note => note.voice == voice)?.time == joins_at
  }

  expect stumble_begins(start) == 18_000.0 and closing_chords(start) == [19_400.0]
  expect shelf(tab) == "13"
}

test "a listener is told only that they can take over, until the replay ends" {
  set_time_limit(120s)
  tab = bottle(thirteen_bar_waltz)
  _ = uncork_it(tab)
  always(() => says(tab) == "Uncorked. Stomp to take over.", () => wait(19_300ms))
  wait(100ms)
  expect says(tab) == "And that's the dance. Stomp to start another."
}

test "the scene and the ribbon show a bottle's stomp when it falls, and no sooner" {
  tab = bottle(five_bar_waltz)
  wait(6s)
  tab.set_frame_rate(50)
  _ = uncork_it(tab)
  wait(380ms)
  expect tab.count(css(".ribbon circle")) == 1 and tab.count(css(".pad.down")) == 0
  wait(60ms)
  expect tab.count(css(".ribbon circle")) == 2 and tab.count(css(".pad.down.foot-light")) == 1
}

test "Stop ends the bottle's stomps, and the band stumbles to a finish" {
  set_time_limit(120s)
  tab = bottle(thirteen_bar_waltz)
  saved = tab.stored(:unsent, "cellar")
  start = uncork_it(tab)
  wait(11_800ms)
  tab.click("Stop")
  wait(2s)
  expect tab.is_disabled("Show me two")
  wait(10s)
  expect bottled_times(start).last() == 11_600.0
  expect stumble_begins(start) == 13_200.0 and closing_chords(start) == [14_600.0]
  expect Speaker.notes.count(note => note.voice == :bass and note.loudness == 1.0) == 9 + 1
  expect tab.stored(:unsent, "cellar") == saved and tab.is_enabled("Uncork")
}

test "a stomp takes a replay over, and the whole dance fills a new bottle" {
  set_time_limit(120s)
  tab = bottle(thirteen_bar_waltz)
  saved = tab.stored(:unsent, "cellar") else panic("the waltz was saved")
  start = uncork_it(tab)
  wait(11_900ms)
  tab.press("f")
  expect Speaker.stomps == [:heavy] and tab.is_enabled("Show me two") and not tab.is_visible("Stop")
  wait(400ms)
  always(() => tab.count(css(".neighbor.playing")) == 3, () => tread(tab, "jf".repeat(19) + "j"))
  wait(5s)
  expect bottled_times(start).last() == 11_600.0
  expect tab.texts(css(".label p"))[0] == "17 bars in two, 11 bars in three"
  expect tab.stored(:unsent, "cellar")?.ends_with("," + saved[1..]) == true

  danced = notes_from(start)
  again = uncork_it(tab)
  wait(35s)
  expect keys(Speaker.bottled.map(stomp => stomp.foot)) == "fjj".repeat(10) + "fj".repeat(20)
  expect notes_from(again) == danced
  expect shelf(tab) == "17 13"
}

test "a bottle's stomp that's about to fall is called off, and stays silent in the new bottle" {
  set_time_limit(120s)
  tab = bottle(five_bar_waltz)
  start = uncork_it(tab)
  early = each(1, 30, 79)
  wait(Duration.from_ms(4800 - early))
  if each(true, false) { tab.click("Stop") }
  tread(tab, "jjj")
  expect bottled_times(start).last() == 4400.0 and tab.count(css(".ribbon .foot-heavy")) == 4
  wait(5s)

  danced = notes_from(start)
  again = uncork_it(tab)
  wait(10s)
  expect keys(Speaker.bottled.map(stomp => stomp.foot)) == "fjj".repeat(4) + "jjj"
  expect bottled_times(again)[12] == F64(4800 - early) and notes_from(again) == danced
}

test "a stomp rescues a replay that was stopped, and that's a takeover too" {
  set_time_limit(120s)
  tab = bottle(thirteen_bar_waltz)
  _ = uncork_it(tab)
  wait(8200ms)
  tab.press("enter")
  wait(1400ms)
  expect says(tab) == "Uncorked. Stomp to take over." and tab.count(css(".mood-alarmed")) > 0
  tread(tab, "fjj".repeat(2))
  expect says(tab).starts_with("The whole band is playing a waltz.")
  wait(5s)
  expect shelf(tab) == "9 13"
}

test "Uncork is unavailable during a dance or a lesson, and a bottle with no music has none" {
  tab = bottle(five_bar_waltz)
  if each(true, false) { tab.press("f") } else { tab.click("Show me two") }
  take_down(tab, 0)
  expect tab.is_disabled("Uncork")

  old_cellar = open_old_cellar([5], browser: "old")
  take_down(old_cellar, 0)
  expect old_cellar.texts(css(".label footer > *")) == ["Keep"]
}

test "a bottle that the browser wouldn't save can still be uncorked" {
  set_time_limit(120s)
  tab = open_page()
  tab.set_storage_full(true)
  finish(tab, five_bar_waltz)
  _ = uncork_it(tab)
  wait(12s)
  expect Speaker.bottled.size == 18 and tab.is_enabled("Uncork")
}

test "a replay waits a second at most for the audio clock, and can be ended meanwhile" {
  tab = bottle(five_bar_waltz)
  Speaker.is_asleep = true
  tab.click("Uncork")
  wait(500ms)
  expect Speaker.bottled.is_empty() and tab.texts(role(:timer)) == ["0:00 / 0:09"]
  key = each("x", "enter", "f")
  tab.press(key)
  wait(600ms)
  expect Speaker.bottled.size == if key == "x" { 1 } else { 0 }
  expect tab.is_visible("Uncork") == (key == "enter")
}

test "a replay works from the keyboard, and the feet work at every point" {
  tab = bottle(five_bar_waltz)
  tab.press_in("Lively Waltz Noir", "enter")
  for key in ["tab", "enter"] { tab.press(key) }
  expect tab.is_focused("Stop")
  if each(true, false) { tab.press("space") }
  if each(true, false) {
    wait(10s)
    tab.press("tab")
    expect tab.is_focused("Uncork")
  }

  Speaker.stomps.clear()
  for key in ["f", "j"] { tab.press(key) }
  expect Speaker.stomps == [:heavy, :light]
}
