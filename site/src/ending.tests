// What happens from a bow until its label is up. Times count from a dance's first stomp.
import random
import test_tabs { BrowserTab, css, wait }
import ./music/arrangement { Note }
import ./rules/step { Foot }
import ./sound/speaker { Speaker }
import ./support/listener { Recorder, bottled_from, closing_chords, notes_from }
import ./support/player {
  copy_link, dance, label_text, open_page, press_after, says, shelf, take_down, uncork_it,
}
import ./support/samples {
  as_gift, bowed_waltz_label, bowed_waltz_link, broken_link, one_bar_waltz_link, open_old_cellar,
  saved_bottle,
}

with test_tabs, Speaker = Recorder {}

// Returns at its bow, which is at 15.7 seconds. The chord is at 16.8.
fn dance_the_bowed_waltz() -> BrowserTab {
  tab = dance("fjj".repeat(13) + "f")
  tab.press("b")
  tab
}

// The bowed waltz is the oldest of ten, and its label is up.
fn fill_the_cellar() -> BrowserTab {
  tab = dance_the_bowed_waltz()
  wait(4s)
  saved = tab.stored(:unsent, "cellar") else panic("the waltz was saved")
  polka = saved_bottle([("two", 5)]) + ","
  tab.store(:unsent, "cellar", "[" + polka.repeat(9) + saved[1..])
  take_down(tab, 9)
  tab
}

test "stamping along with a replay's last bar costs no bottle" {
  set_time_limit(120s)
  tab = fill_the_cellar()
  start = uncork_it(tab)
  press_after(tab, [(15_900, "f")])
  wait(100ms)
  expect Speaker.stomps.size == 1 and says(tab) == "Last bar…"
  press_after(tab, [(700, "f")])
  expect Speaker.stomps.size == 2
  press_after(tab, [(800, "f")])
  expect Speaker.stomps.size == 3
  wait(10s)
  expect closing_chords(start) == [16_800.0] and shelf(tab) == "5 5 5 5 5 5 5 5 5 11"
}

test "a stomp before a replay's bow still takes over" {
  set_time_limit(120s)
  tab = fill_the_cellar()
  _ = uncork_it(tab)
  press_after(tab, [(15_000, "f")])
  expect not tab.is_visible("Stop")
  wait(10s)
  expect says(tab).starts_with("And that's the dance.") and shelf(tab) == "12 5 5 5 5 5 5 5 5 5"
}

test "a stomp after bowing out of Show me fills no bottle" {
  set_time_limit(120s)
  tab = open_page()
  tab.click("Show me three")
  press_after(tab, [(10_000, "b")])
  stomped = Speaker.stomps.size
  press_after(tab, [(10, "f")])
  expect Speaker.stomps.size == stomped + 1
  wait(10s)
  expect closing_chords(0.0).size == 1 and says(tab) == "Bravo! Stomp to start another."
  expect shelf(tab) == ""
}

// Returns at its bow, which is at 3.7 seconds. The chord is at 4.8.
fn dance_the_short_waltz() -> BrowserTab {
  tab = dance("fjj".repeat(3) + "f")
  tab.press("b")
  tab
}

// Some stomps from that bow until a second after its chord, with one at a moment that matters.
// Each run of a page is slow, so there are fewer draws than a test's parameters would get.
fn some_stamps() -> List<(Int, Foot)> {
  moment = each(3700, 3710, 4700, 4719, 4720, 4721, 4740, 4799, 4800, 4801, 5200, 5799)
  var rng = random.new(moment), stamps: List<(Int, Foot)> = [(moment, :heavy)]
  for _ in 0..rng.below(6) {
    stamps.push((3700 + rng.below(2100), Foot.all[rng.below(2)]))
  }

  stamps.sorted_by(it => it.0)
}

// Begins at the short waltz's bow, and returns a second after its chord.
fn stamp(tab: BrowserTab, stamps: [(Int, Foot)]) {
  var now = 3700
  for (time, foot) in stamps {
    sounded = Speaker.stomps.size
    press_after(tab, [(time - now, if foot == :heavy { "f" } else { "j" })])
    expect Speaker.stomps[sounded..] == [foot]
    now = time
  }

  wait(Duration.from_ms(5800 - now))
}

test "from a bottle's bow, any stomps only sound" {
  set_time_limit(120s)
  tab = dance_the_short_waltz()
  stamp(tab, [(4000, :light), (4400, :light)])
  wait(1s)
  (danced, saved) = (notes_from(0.0), tab.stored(:unsent, "cellar"))
  start = uncork_it(tab)
  wait(3700ms)
  stamp(tab, some_stamps())
  wait(1s)
  expect notes_from(start) == danced
    and bottled_from(start)[10..] == [(4000, :light), (4400, :light)]
  expect tab.stored(:unsent, "cellar") == saved and tab.is_enabled("Uncork")
}

test "after bowing out of Show me, no stomps make the dance the player's" {
  set_time_limit(120s)
  tab = open_page()
  tab.click("Show me three")
  press_after(tab, [(4700, "b")])
  expect says(tab) == "Last bar…"
  stamp(tab, some_stamps())
  wait(1s)
  expect closing_chords(0.0).size == 1 and shelf(tab) == ""
}

type Occasion = danced | replayed | sent

// Returns at the bow of a waltz, which is at this time.
fn reach_the_bow(occasion: Occasion, keys: Str, address: Str, bow: Duration) -> BrowserTab {
  tab = if occasion == :sent { open_page(address) } else { dance(keys) }
  if occasion != :sent { tab.press("b") }
  if occasion != :danced {
    wait(4s)
    _ = uncork_it(tab)
    wait(bow)
  }

  tab
}

test "on a phone, the label waits until everyone has been seen to bow" {
  set_time_limit(180s)
  occasion = each(Occasion.all)
  tab = reach_the_bow(occasion, "fjj".repeat(13) + "f", bowed_waltz_link, 15_700ms)
  (width, height) = each((390, 664), (844, 340))
  tab.resize(width, height)
  tab.set_frame_rate(20)
  wait(1600ms)
  expect tab.count(css(".mood-bowing")) == 4 and tab.count(css(".hand > *")) == 0
  for figure in tab.bounding_boxes(css(".mood-bowing")) {
    expect figure.y >= 0.0 and figure.y + figure.height <= F64(height)
  }

  wait(800ms)
  expect label_text(tab) == ""
  wait(500ms)
  expect label_text(tab)
    == if occasion == :sent { as_gift(bowed_waltz_label) } else { bowed_waltz_label }
}

// Returns at the short waltz's bow. On the shelf there's also a polka, which has no music.
fn reach_the_short_bow(occasion: Occasion) -> BrowserTab {
  open_old_cellar([5]).close()
  reach_the_bow(occasion, "fjj".repeat(3) + "f", one_bar_waltz_link, 3700ms)
}

test "after any bow, the label comes from 1.4 to 1.8 seconds after the chord, and hides nobody" {
  set_time_limit(120s)
  tab = reach_the_short_bow(each(Occasion.all))
  tab.set_frame_rate(20)
  stamps: List<(Int, Foot)> = each([], [(4800, :heavy), (5799, :light)])
  always(
    () => label_text(tab) == "",
    () => {
      stamp(tab, stamps)
      wait(399ms)
    },
  )

  wait(401ms)
  expect label_text(tab).contains("1 bar in three") and tab.count(css(".mood-bowing")) == 0
}

// All that can be started or opened while a label is on its way.
type Interruption = dance | lesson | replay | label | label_put_back | gift | broken_link

// Begins at the short waltz's chord, and takes 1.2 seconds.
fn interrupt(tab: BrowserTab, interruption: Interruption) {
  early = if interruption == :dance { 1200ms } else { each(0ms, 600ms, 1200ms) }
  wait(early)
  match interruption {
    :dance => tab.press("f")
    :lesson => tab.click("Show me two")
    :label | :label_put_back => tab.click("Mellow Polka Rosé")
    :gift | :replay => tab.visit(bowed_waltz_link)
    :broken_link => tab.visit(broken_link)
  }

  if interruption == :label_put_back { tab.click("Put the bottle back") }
  if interruption == :replay { tab.click("Uncork") }
  wait(1200ms - early)
}

test "a bow's label stays down if anything else has been started or opened" {
  set_time_limit(120s)
  tab = reach_the_short_bow(each(Occasion.danced, :sent))
  wait(1100ms)
  interrupt(tab, each(Interruption.all))
  shown = tab.texts(css(".label"))
  expect not label_text(tab).contains("1 bar in three")
  always(() => tab.texts(css(".label")) == shown, () => wait(2s))
}

test "a label that's opened before the chord keeps a bow's down, unless it's gone by the bow" {
  set_time_limit(120s)
  open_old_cellar([5]).close()
  tab = open_page(one_bar_waltz_link)
  _ = uncork_it(tab)
  (time, is_put_back) = each((1s, true), (1s, false), (4500ms, false))
  wait(time)
  tab.click("Mellow Polka Rosé")
  if is_put_back { tab.click("Put the bottle back") }
  wait(10s)
  expect label_text(tab).contains(if is_put_back { "1 bar in three" } else { "5 bars in two" })
}

test "stamps on the last chord are in the bottle and its link, and don't change the band" {
  set_time_limit(120s)
  tab = dance_the_bowed_waltz()
  press_after(tab, [(1100, "f"), (400, "j")])
  wait(2s)
  expect label_text(tab) == bowed_waltz_label and shelf(tab) == "11"

  var heard: List<List<Note>> = []
  for address in [bowed_waltz_link, "", copy_link(tab)] {
    listener = if address == "" { tab } else { open_page(address, browser: "friend") }
    start = uncork_it(listener)
    wait(20s)
    heard.push(notes_from(start))
    stamps: List<(Int, Foot)> = [(16_800, :heavy), (17_200, :light)]
    expect bottled_from(start)[40..] == if address == bowed_waltz_link { [] } else { stamps }
  }

  expect heard[1] == heard[0] and heard[2] == heard[0]
}

test "a new dance or a lesson soon after the chord isn't in the bottle, and gets no label" {
  set_time_limit(120s)
  tab = dance_the_bowed_waltz()
  press_after(tab, [(1100, "f")])
  is_lesson = each(false, true)
  if is_lesson {
    wait(200ms)
    tab.click("Show me two")
  } else {
    press_after(tab, [(400, "j"), (800, "f")])
  }

  expect says(tab).starts_with("The neighbors are listening.")
  expect Speaker.stomps.size == if is_lesson { 42 } else { 43 }
  always(() => label_text(tab) == "", () => wait(1s))
  if is_lesson { tab.click("Stop showing two") }
  wait(7s)
  expect shelf(tab) == "11"
  _ = uncork_it(tab)
  wait(20s)
  expect Speaker.bottled.size == if is_lesson { 41 } else { 42 }
}

test "whatever is stomped until a second after the chord, a bottle gives just that" {
  set_time_limit(120s)
  (tab, stamps) = (dance_the_short_waltz(), some_stamps())
  stamp(tab, stamps)
  wait(100ms)
  expect shelf(tab) == "1"
  danced = notes_from(0.0)
  if stamps.size % 2 == 0 { tab.visit(copy_link(tab)) }
  start = uncork_it(tab)
  wait(7s)
  expect bottled_from(start)[10..] == stamps and notes_from(start) == danced
}

// Opens the short waltz's bottle on a new visit, and expects these stamps in it.
fn expect_bottled(stamps: List<(Int, Foot)>) {
  tab = open_page()
  expect shelf(tab).split(' ').list().count(bars => bars == "1") == 1
  tab.click(css(".shelf button[aria-label='Lively Waltz Noir']"))
  start = uncork_it(tab)
  wait(7s)
  expect bottled_from(start)[10..] == stamps
}

test "nothing that's started or opened after the chord loses the bottle or its stamp" {
  set_time_limit(120s)
  tab = reach_the_short_bow(:danced)
  press_after(tab, [(1100, "f")])
  interrupt(tab, each(Interruption.all))
  tab.close()
  expect_bottled([(4800, :heavy)])
}

test "nor does leaving the page, or keeping a gift" {
  set_time_limit(120s)
  tab = dance_the_short_waltz()
  press_after(tab, [(1100, "f")])
  match each("reload", "close", "keep") {
    "reload" => tab.reload()
    "close" => tab.close()
    else => {
      tab.visit(bowed_waltz_link)
      tab.click("Keep")
      wait(1100ms)
    }
  }

  expect_bottled([(4800, :heavy)])
}

test "Stop, Show me and Uncork silence a bottle's stamps, and a stomp doesn't" {
  set_time_limit(120s)
  tab = dance_the_short_waltz()
  stamps: List<(Int, Foot)> = [(4800, :heavy), (5200, :light), (5700, :heavy)]
  stamp(tab, stamps)
  wait(1s)
  start = uncork_it(tab)
  (control, time) = each(
    ("Heavy foot", 5000),
    ("Stop", 4500),
    ("Stop", 5000),
    ("Stop", 5690),
    ("Show me two", 5190),
    ("Uncork", 5190),
  )
  wait(Duration.from_ms(time))
  if control == "Uncork" { take_down(tab, 0) }
  tab.click(control)
  wait(Duration.from_ms(6600 - time))
  heard = bottled_from(start)[10..]
  expected = stamps.filter(it => it.0 < time or control == "Heavy foot")
  if control == "Uncork" {
    expect heard == expected + [(5270, :heavy), (5670, :light), (6070, :light), (6470, :heavy)]
  } else {
    expect heard == expected
  }

  expect tab.is_visible(css(".playing-bottle")) == (control == "Uncork")
  expect tab.is_visible(css(".label")) == (control is "Stop" | "Heavy foot") and shelf(tab) == "1"
}
