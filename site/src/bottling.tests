// Which dances fill a bottle, and what goes into it. Times count from a dance's first stomp.
import test_tabs { BrowserTab, css, wait }
import ./music/arrangement { Note }
import ./rules/step { Foot }
import ./sound/speaker { Speaker }
import ./support/bows {
  Interruption, dance_the_bowed_waltz, dance_the_one_bar_waltz, interrupt, some_stamps, stamp,
}
import ./support/listener { Recorder, bottled_from, closing_chords, notes_from }
import ./support/player {
  bottle, copy_link, dance, label_text, open_page, press_after, says, shelf, take_down, tread,
  uncork_it,
}
import ./support/samples {
  bowed_waltz_label, bowed_waltz_link, five_bar_waltz, open_old_cellar, seven_bar_polka,
  seven_bar_polka_label, thirteen_bar_waltz,
}

with test_tabs, Speaker = Recorder {}

test "a lesson isn't bottled, and nor is a dance that nobody joined" {
  tab = open_page()
  tab.click("Show me two")
  wait(35s)
  tread(tab, "fjf")
  wait(6s)
  expect tab.is_visible("Each dance that you finish is bottled here.")
}

test "a dance that the band played for the player is bottled once, whoever else trod it" {
  set_time_limit(120s)
  tab = open_page()

  // These few stomps bring nobody, so they don't make the dance the player's.
  tread(tab, each("", "fjj"))
  var has_danced = false
  for _ in 0..3 {
    if each(true, false) {
      tread(tab, "fjj".repeat(4))
      has_danced = true
    } else {
      tab.click("Show me three")
      wait(4750ms)
      tab.click("Stop showing three")
    }
  }

  wait(8s)
  expect says(tab) == "And that's the dance. Stomp to start another."
  expect tab.count(css(".shelf button")) == if has_danced { 1 } else { 0 }
}

test "a lesson that follows a finished dance adds no bottle" {
  tab = bottle(five_bar_waltz)
  tab.click("Show me two")
  wait(35s)
  expect tab.count(css(".shelf button")) == 1
}

test "a dance is bottled even if the player asks for a lesson while the band stumbles" {
  tab = open_page()
  tread(tab, "fjj".repeat(9) + "...")
  expect says(tab) == "You stopped! The band is stumbling…"
  tab.click("Show me two")
  wait(35s)
  expect tab.count(css(".shelf button")) == 1
}

test "the stomps that Show me made are in the bottle" {
  set_time_limit(120s)
  tab = open_page()
  tab.click("Show me three")
  wait(4750ms)
  tread(tab, "fjj".repeat(2))
  wait(5s)
  (feet, danced) = (copy Speaker.stomps, notes_from(0.0))
  start = uncork_it(tab)
  wait(15s)
  expect Speaker.bottled.map(stomp => stomp.foot) == feet and notes_from(start) == danced
}

test "a stomp after bowing out of Show me fills no bottle" {
  set_time_limit(120s)
  tab = open_page()
  tab.click("Show me three")
  press_after(tab, [(10_000, "b")])
  stomped = Speaker.stomps.size
  press_after(tab, [(10, "f")])
  expect Speaker.stomps.size == stomped + 1
  wait(10s)
  expect closing_chords(0.0).size == 1 and says(tab) == "Bravo! Stomp to start another."
  expect shelf(tab) == ""
}

test "after bowing out of Show me, no stomps make the dance the player's" {
  set_time_limit(120s)
  tab = open_page()
  tab.click("Show me three")
  press_after(tab, [(4700, "b")])
  expect says(tab) == "Last bar…"
  stamp(tab, some_stamps())
  wait(1s)
  expect closing_chords(0.0).size == 1 and shelf(tab) == ""
}

test "stamps on the last chord are in the bottle and its link, and don't change the band" {
  set_time_limit(120s)
  tab = dance_the_bowed_waltz()
  press_after(tab, [(1100, "f"), (400, "j")])
  wait(2s)
  expect label_text(tab) == bowed_waltz_label and shelf(tab) == "11"

  var heard: List<List<Note>> = []
  for address in [bowed_waltz_link, "", copy_link(tab)] {
    listener = if address == "" { tab } else { open_page(address, browser: "friend") }
    start = uncork_it(listener)
    wait(20s)
    heard.push(notes_from(start))
    stamps: List<(Int, Foot)> = [(16_800, :heavy), (17_200, :light)]
    expect bottled_from(start)[40..] == if address == bowed_waltz_link { [] } else { stamps }
  }

  expect heard[1] == heard[0] and heard[2] == heard[0]
}

test "a new dance or a lesson soon after the chord isn't in the bottle, and gets no label" {
  set_time_limit(120s)
  tab = dance_the_bowed_waltz()
  press_after(tab, [(1100, "f")])
  is_lesson = each(false, true)
  if is_lesson {
    wait(200ms)
    tab.click("Show me two")
  } else {
    press_after(tab, [(400, "j"), (800, "f")])
  }

  expect says(tab).starts_with("The neighbors are listening.")
  expect Speaker.stomps.size == if is_lesson { 42 } else { 43 }
  always(() => label_text(tab) == "", () => wait(1s))
  if is_lesson { tab.click("Stop showing two") }
  wait(7s)
  expect shelf(tab) == "11"
  _ = uncork_it(tab)
  wait(20s)
  expect Speaker.bottled.size == if is_lesson { 41 } else { 42 }
}

test "whatever is stomped until a second after the chord, a bottle gives just that" {
  set_time_limit(120s)
  (tab, stamps) = (dance_the_one_bar_waltz(), some_stamps())
  stamp(tab, stamps)
  wait(100ms)
  expect shelf(tab) == "1"
  danced = notes_from(0.0)
  if stamps.size % 2 == 0 { tab.visit(copy_link(tab)) }
  start = uncork_it(tab)
  wait(7s)
  expect bottled_from(start)[10..] == stamps and notes_from(start) == danced
}

// Opens the one-bar waltz's bottle on a new visit, and expects these stamps in it.
fn expect_bottled(stamps: List<(Int, Foot)>) {
  tab = open_page()
  expect shelf(tab).split(' ').list().count(bars => bars == "1") == 1
  tab.click(css(".shelf button[aria-label='Lively Waltz Noir']"))
  start = uncork_it(tab)
  wait(7s)
  expect bottled_from(start)[10..] == stamps
}

test "nothing that's started or opened after the chord loses the bottle or its stamp" {
  set_time_limit(120s)
  open_old_cellar([5]).close()
  tab = dance_the_one_bar_waltz()
  press_after(tab, [(1100, "f")])
  interrupt(tab, each(Interruption.all))
  tab.close()
  expect_bottled([(4800, :heavy)])
}

test "nor does leaving the page, or keeping a gift" {
  set_time_limit(120s)
  tab = dance_the_one_bar_waltz()
  press_after(tab, [(1100, "f")])
  match each("reload", "close", "keep") {
    "reload" => tab.reload()
    "close" => tab.close()
    else => {
      tab.visit(bowed_waltz_link)
      tab.click("Keep")
      wait(1100ms)
    }
  }

  expect_bottled([(4800, :heavy)])
}

fn bottle_count(tab: BrowserTab) -> Int { tab.count(css(".shelf button")) }

// Uncorks the bottle at this place on the shelf, and lets it play.
fn count_stomps(tab: BrowserTab, place: Int) -> Int {
  take_down(tab, place)
  _ = uncork_it(tab)
  wait(25s)
  Speaker.bottled.size
}

test "uncorking another bottle after the chord shelves the dance at once, with no label" {
  set_time_limit(120s)
  bottle(seven_bar_polka).close()
  tab = dance_the_bowed_waltz()
  press_after(tab, [(1100, "f")])
  wait(200ms)
  expect shelf(tab) == "7"
  _ = uncork_it(tab)
  expect bottle_count(tab) == 2
  always(() => not label_text(tab).contains("Waltz"), () => wait(12s))
  expect Speaker.bottled.size == 16 and label_text(tab) == seven_bar_polka_label
  tab.click("Keep")
  expect shelf(tab) == "11 7*" and count_stomps(tab, 0) == 41
}

test "hiding the page after the chord shelves the dance at once, and only once" {
  set_time_limit(120s)
  tab = dance_the_bowed_waltz()
  press_after(tab, [(1100, "f")])
  wait(200ms)
  expect bottle_count(tab) == 0
  tab.hide()
  expect bottle_count(tab) == 1
  wait(5s)
  tab.show()
  wait(5s)
  expect shelf(tab) == "11" and count_stomps(tab, 0) == 41
}

test "a dance that Show me goes on with is one bottle, with the stomps of both and the bow" {
  set_time_limit(120s)
  tab = open_page()
  tread(tab, "fjj".repeat(10))
  tab.click("Show me three")
  press_after(tab, [(8000, "b")])
  wait(5s)
  (feet, danced, chords) = (copy Speaker.stomps, notes_from(0.0), closing_chords(0.0))
  expect feet.size > 45 and chords.size == 1 and bottle_count(tab) == 1
  start = uncork_it(tab)
  wait(25s)
  expect Speaker.bottled.map(stomp => stomp.foot) == feet and notes_from(start) == danced
  expect closing_chords(start) == chords and says(tab) == "Bravo! Stomp to start another."
}

// The stumble's chord is due at 19.4 seconds, and the band commits to it at 19.32.
test "a stomp just before a stumble's chord rescues the dance, which fills one bottle" {
  set_time_limit(120s)
  tab = dance(thirteen_bar_waltz)
  press_after(tab, [(2800, "f")])
  wait(10s)
  expect closing_chords(0.0).map(time => time > 19_400.0) == [true]
  expect shelf(tab) == "16" and count_stomps(tab, 0) == 43
}

test "a stomp that's too late for that starts a new dance, and isn't in the bottle" {
  set_time_limit(120s)
  tab = dance(thirteen_bar_waltz)
  press_after(tab, [(2850, "f")])
  expect says(tab) == "The neighbors are listening. Keep it steady…"
  always(() => label_text(tab) == "", () => wait(10s))
  expect closing_chords(0.0) == [19_400.0]
  expect shelf(tab) == "13" and count_stomps(tab, 0) == 42
}
