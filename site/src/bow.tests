// Taking a bow and stamping on its chord, in a dance and in a replay. Times count from a dance's
// first stomp.
import test_tabs { BrowserTab, css, wait }
import ./music/arrangement { Voice }
import ./rules/step { Foot }
import ./sound/speaker { Speaker }
import ./support/bows { dance_the_bowed_waltz, dance_the_one_bar_waltz, some_stamps, stamp }
import ./support/listener { Recorder, bottled_from, closing_chords, notes_from }
import ./support/player {
  bottle, dance, label_text, lower_frame_rate, open_page, press_after, says, shelf, take_down,
  tread, uncork_it,
}
import ./support/samples {
  bowed_waltz_label, saved_bottle, thirteen_bar_waltz, waltz_to_a_downbeat,
}

with test_tabs, Speaker = Recorder {}

const bravo = "Bravo! Stomp to start another."

// When the bass played, from this time on.
fn beats_from(time: F64) -> List<F64> {
  var times = List<F64>()
  for note in notes_from(0.0) {
    if note.voice == :bass and note.time >= time and times.last() != note.time {
      times.push(note.time)
    }
  }

  times
}

fn voices_from(time: F64) -> List<(Voice, F64)> {
  notes_from(0.0).filter(note => note.time >= time).map(note => (note.voice, note.time))
}

fn is_in_tune() -> Bool { Speaker.notes.all(note => note.sag == 0.0) }

test "after a bow the band finishes its bar and strikes one chord, and a second bow does nothing" {
  set_time_limit(120s)
  tab = dance(waltz_to_a_downbeat)
  expect tab.is_enabled("Take a bow")
  tab.press("b")
  expect says(tab) == "Last bar…" and tab.is_disabled("Take a bow")
  wait(400ms)
  if each(false, true) { tab.press("b") }
  always(() => says(tab) == "Last bar…", () => wait(600ms))
  wait(100ms)
  expect says(tab) == bravo
  wait(10s)
  expect label_text(tab) == bowed_waltz_label
  expect beats_from(15_700.0) == [16_000.0, 16_400.0, 16_800.0] and is_in_tune()
  expect voices_from(16_700.0)
    == [Voice.bass, :skin, :jingles, :fiddle, :fiddle].map(voice => (voice, 16_800.0))
  expect Speaker.stomps.size == 40 and shelf(tab) == "11"
}

test "the button gets an even last bar of seven, with no more stomps" {
  set_time_limit(120s)
  tab = dance("fjjfjfj".repeat(6) + "f")
  tab.click("Take a bow")
  wait(10s)
  expect beats_from(16_900.0) == List.filled_by(7, i => 17_200.0 + 400.0 * F64(i)) and is_in_tune()
  expect closing_chords(0.0) == [19_600.0] and label_text(tab).contains("; 5 bars in seven;")
}

test "until a second after the chord, stomps sound and do nothing else" {
  set_time_limit(120s)
  tab = dance(waltz_to_a_downbeat)
  press_after(tab, [(0, "b"), (200, "j"), (250, "j"), (650, "f"), (400, "f"), (599, "j")])
  expect Speaker.stomps.size == 45 and says(tab) == bravo
  press_after(tab, [(each(2, 201), "f")])
  expect says(tab).starts_with("The neighbors are listening.")
  always(() => label_text(tab) == "", () => wait(10s))
  expect beats_from(15_700.0) == [16_000.0, 16_400.0, 16_800.0] and shelf(tab) == "11"
}

test "the dance after a bow follows the player, and stumbles to its end as usual" {
  set_time_limit(120s)
  tab = dance("fjj".repeat(3) + "fj")
  tab.press("b")
  wait(1900ms)
  tread(tab, "fjj".repeat(6))
  wait(5s)
  expect closing_chords(0.0) == [4800.0, 15_800.0] and not is_in_tune()
  expect says(tab) == "And that's the dance. Stomp to start another." and shelf(tab) == "5 1"
}

test "a bow in a hold ends it at once" {
  set_time_limit(120s)
  tab = dance("fjjfjfj".repeat(6) + "fjjfjf" + "fjjfjfj" + "fjj")
  press_after(tab, [(200, "b")])
  wait(10s)
  expect beats_from(22_000.0) == [22_000.0, 23_120.0] and closing_chords(0.0) == [23_120.0]
  expect Speaker.held.map(chord => chord.until.round()) == [23_120.0] and Speaker.holding is none
  expect label_text(tab).contains("; 6 bars in seven;")
}

test "a bow forestalls a change of meter" {
  set_time_limit(120s)
  tab = dance("fj".repeat(14) + "fjj".repeat(4))
  tab.press("b")
  wait(10s)
  expect beats_from(15_700.0) == [16_000.0] and closing_chords(0.0) == [16_000.0]
  expect label_text(tab).starts_with("Lively Polka Rosé; 16 bars in two;")
}

test "there's no bow before the bass comes in, and then he can take one alone" {
  tab = dance("fjjfjj")
  expect tab.is_disabled("Take a bow")
  press_after(tab, [
    (0, "b"), (300, "f"), (400, "j"), (400, "j"), (400, "f"), (400, "j"), (100, "b"),
  ])
  wait(10s)
  expect voices_from(4500.0) == [(:bass, 4800.0)] and label_text(tab).contains("; 1 bar in three;")
}

test "there's no bow in a stumble" {
  set_time_limit(120s)
  tab = dance("fjj".repeat(14))
  press_after(tab, [(1700, "b")])
  expect tab.is_disabled("Take a bow") and says(tab) == "You stopped! The band is stumbling…"
  wait(10s)
  expect closing_chords(0.0) == [19_400.0] and says(tab).starts_with("And that's the dance.")
}

test "a bow ends Show me, with no bottle, and another lesson has to wait for the chord" {
  set_time_limit(120s)
  tab = open_page()
  tab.click("Show me three")
  press_after(tab, [(1000, "b"), (9000, "b")])
  stomped = Speaker.stomps.size
  expect says(tab) == "Last bar…" and tab.is_disabled("Show me three")
  tab.press("enter")
  wait(30s)
  expect Speaker.stomps.size == stomped and closing_chords(0.0).size == 1 and is_in_tune()
  expect says(tab) == bravo and shelf(tab) == ""
}

test "Show me starts at once after the chord" {
  tab = dance("fjj".repeat(3) + "fj")
  tab.press("b")
  wait(800ms)
  tab.click("Show me two")
  wait(20ms)
  expect says(tab).starts_with("The neighbors are listening.")
}

test "B isn't a bow with Ctrl, or if it was held down from before the band came in" {
  tab = dance("fjj")
  tab.key_down("b")
  wait(300ms)
  tread(tab, "fjj".repeat(3))
  tab.key_repeat("b")
  tab.key_up("b")
  tab.press("ctrl+b")
  expect tab.is_enabled("Take a bow")
  tab.press("shift+b")
  expect says(tab) == "Last bar…"
}

test "F, J and B work whichever control was used last" {
  set_time_limit(120s)
  tab = dance("fjj".repeat(3) + "fj")
  tab.press_in("Take a bow", "space")
  expect says(tab) == "Last bar…"
  wait(3s)
  control = each(
    "",
    "Heavy foot",
    "Keep",
    "Copy link",
    "Uncork",
    "Put the bottle back",
    "Lively Waltz Noir",
    "Show me two",
  )
  if control != "" { tab.press_in(control, "space") }
  Speaker.stomps.clear()
  tread(tab, "fjj".repeat(5))
  expect Speaker.stomps.size == 15
  tab.press("b")
  expect says(tab) == "Last bar…"
}

test "a finger can bow while a thumb is on a pad" {
  tab = dance("fjj".repeat(3) + "fj")
  tab.finger_down("Light foot", 30.0, 30.0)
  tab.finger_down("Take a bow", 20.0, 20.0, finger: 2)
  expect says(tab) == "Last bar…"
}

test "on a phone, either way up, the button is in view and covers neither the pads nor a label" {
  set_time_limit(120s)
  tab = dance("fjj".repeat(3) + "fj")
  tab.press("b")
  wait(3s)
  for (width, height) in [(320, 568), (390, 800), (480, 320), (568, 320), (844, 390)] {
    tab.resize(width, height)
    button = tab.bounding_box("Take a bow")
    expect button.y + button.height <= F64(height) and button.height >= 44.0
    for other in [css(".foot-heavy.pad"), css(".foot-light.pad"), css(".stage")] {
      box = tab.bounding_box(other)
      expect not button.overlaps(box) and 0.0 <= box.y and box.y + box.height <= F64(height)
    }

    expect not tab.overflows_horizontally(css("html"))
  }
}

const uncorked = "Uncorked. Stomp to take over."

test "a listener can't bow" {
  set_time_limit(120s)
  tab = bottle(thirteen_bar_waltz)
  start = uncork_it(tab)
  for gap in [2000, 8000, 8500] {
    press_after(tab, [(gap, "b")])
    expect says(tab) == uncorked and tab.is_disabled("Take a bow")
  }

  wait(5s)
  expect closing_chords(start) == [19_400.0] and shelf(tab) == "13"
}

// The bow is at 6.1 seconds, there's a stomp at 6.55, and a stamp on the chord at 7.2.
fn bottle_a_bow() -> BrowserTab {
  tab = dance("fjj".repeat(5) + "f")
  press_after(tab, [(0, "b"), (450, "j"), (650, "f")])
  wait(2s)
  tab
}

test "a bottle has its bow, and the stomps of its last bar" {
  set_time_limit(120s)
  tab = bottle_a_bow()
  danced = notes_from(0.0)
  tab.reload()
  lower_frame_rate(tab)
  tab.click("Lively Waltz Noir")
  start = uncork_it(tab)
  always(() => says(tab) == uncorked, () => wait(6000ms))
  wait(100ms)
  always(() => says(tab) == "Last bar…", () => wait(1000ms))
  wait(100ms)
  expect says(tab) == bravo and notes_from(start) == danced and closing_chords(start) == [7200.0]
  expect Speaker.bottled[15..].map(stomp => (stomp.time - start).round())
    == [6000.0, 6550.0, 7200.0]
  expect shelf(tab) == "3"
}

test "a stamp on a replay's last chord doesn't keep its label down, and makes no bottle" {
  set_time_limit(120s)
  tab = bottle_a_bow()
  _ = uncork_it(tab)
  press_after(tab, [(each(7120, 7121, 7200), "f"), (500, "f")])
  wait(1200ms)
  expect says(tab) == bravo and tab.is_enabled("Uncork") and shelf(tab) == "3"
}

test "Stop or a stomp calls off a bottle's bow, but only if that's still to come" {
  set_time_limit(120s)
  tab = bottle_a_bow()
  start = uncork_it(tab)
  (key, is_in_time) = (each("enter", "f"), each(true, false))
  press_after(tab, [(if is_in_time { 6000 } else { 6200 }, key)])
  if key == "f" { expect (says(tab) == "Last bar…") == not is_in_time }
  wait(10s)
  expect closing_chords(start).size == 1 and is_in_tune() == not is_in_time
  expect (closing_chords(start) == [7200.0]) == not is_in_time
  expect tab.count(css(".shelf button")) == if key == "f" and is_in_time { 2 } else { 1 }

  danced = notes_from(start)
  again = uncork_it(tab)
  wait(12s)
  if key == "f" { expect notes_from(again) == danced }
}

test "someone who has taken a replay over can bow, and that bow is the new bottle's" {
  set_time_limit(120s)
  tab = bottle_a_bow()
  start = uncork_it(tab)
  press_after(tab, [(4800, "f"), (100, "b")])
  wait(5s)
  danced = notes_from(start)
  expect closing_chords(start) == [6000.0]
  again = uncork_it(tab)
  wait(10s)
  expect notes_from(again) == danced and shelf(tab) == "2 3"
}

// The bowed waltz is the oldest of ten, and its label is up.
fn fill_the_cellar() -> BrowserTab {
  tab = dance_the_bowed_waltz()
  wait(4s)
  saved = tab.stored(:unsent, "cellar") else panic("the waltz was saved")
  polka = saved_bottle([("two", 5)]) + ","
  tab.store(:unsent, "cellar", "[" + polka.repeat(9) + saved[1..])
  take_down(tab, 9)
  tab
}

test "stamping along with a replay's last bar costs no bottle" {
  set_time_limit(120s)
  tab = fill_the_cellar()
  start = uncork_it(tab)
  press_after(tab, [(15_900, "f")])
  wait(100ms)
  expect Speaker.stomps.size == 1 and says(tab) == "Last bar…"
  press_after(tab, [(700, "f")])
  expect Speaker.stomps.size == 2
  press_after(tab, [(800, "f")])
  expect Speaker.stomps.size == 3
  wait(10s)
  expect closing_chords(start) == [16_800.0] and shelf(tab) == "5 5 5 5 5 5 5 5 5 11"
}

test "a stomp before a replay's bow still takes over" {
  set_time_limit(120s)
  tab = fill_the_cellar()
  _ = uncork_it(tab)
  press_after(tab, [(15_000, "f")])
  expect not tab.is_visible("Stop")
  wait(10s)
  expect says(tab).starts_with("And that's the dance.") and shelf(tab) == "12 5 5 5 5 5 5 5 5 5"
}

test "from a bottle's bow, any stomps only sound" {
  set_time_limit(120s)
  tab = dance_the_one_bar_waltz()
  stamp(tab, [(4000, :light), (4400, :light)])
  wait(1s)
  (danced, saved) = (notes_from(0.0), tab.stored(:unsent, "cellar"))
  start = uncork_it(tab)
  wait(3700ms)
  stamp(tab, some_stamps())
  wait(1s)
  expect notes_from(start) == danced
    and bottled_from(start)[10..] == [(4000, :light), (4400, :light)]
  expect tab.stored(:unsent, "cellar") == saved and tab.is_enabled("Uncork")
}

test "Stop, Show me and Uncork silence a bottle's stamps, and a stomp doesn't" {
  set_time_limit(120s)
  tab = dance_the_one_bar_waltz()
  stamps: List<(Int, Foot)> = [(4800, :heavy), (5200, :light), (5700, :heavy)]
  stamp(tab, stamps)
  wait(1s)
  start = uncork_it(tab)
  (control, time) = each(
    ("Heavy foot", 5000),
    ("Stop", 4500),
    ("Stop", 5000),
    ("Stop", 5690),
    ("Show me two", 5190),
    ("Uncork", 5190),
  )
  wait(Duration.from_ms(time))
  if control == "Uncork" { take_down(tab, 0) }
  tab.click(control)
  wait(Duration.from_ms(6600 - time))
  heard = bottled_from(start)[10..]
  expected = stamps.filter(it => it.0 < time or control == "Heavy foot")
  if control == "Uncork" {
    expect heard == expected + [(5270, :heavy), (5670, :light), (6070, :light), (6470, :heavy)]
  } else {
    expect heard == expected
  }

  expect tab.is_visible(css(".playing-bottle")) == (control == "Uncork")
  expect tab.is_visible(css(".label")) == (control is "Stop" | "Heavy foot") and shelf(tab) == "1"
}
