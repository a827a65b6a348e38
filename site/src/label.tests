// Which label is up, and when. Times count from a dance's first stomp.
import test_tabs { BrowserTab, css, wait }
import ./rules/step { Foot }
import ./sound/speaker { Speaker }
import ./support/bows { Interruption, dance_the_bowed_waltz, interrupt, stamp }
import ./support/listener { Recorder }
import ./support/player {
  bottle, dance, finish, label_text, lower_frame_rate, open_page, press_after, says, shelf,
  take_down, tread, uncork_it,
}
import ./support/samples {
  as_gift, bowed_waltz_label, bowed_waltz_link, broken_link, five_bar_waltz, invitation,
  one_bar_waltz_link, open_old_cellar, seven_bar_polka, seven_bar_polka_label, seven_bar_polka_link,
  six_bar_polka, waltz_to_a_downbeat,
}

with test_tabs, Speaker = Recorder {}

test "a bottle that's picked up can be read, on any screen and during a lesson too" {
  set_time_limit(120s)
  tab = open_old_cellar([5])
  (width, height) = each((1280, 800), (390, 700), (844, 390))
  tab.resize(width, height)
  lower_frame_rate(tab)
  if each(false, true) { tab.click("Show me two") }
  tab.click("Mellow Polka Rosé")
  wait(2s)

  // A lesson's notice would cover the label's last line.
  expect tab.texts(css(".stage p")) == ["5 bars in two", "99 beats a minute"]
  words = tab.bounding_box(css(".label div"))
  expect words.y >= 0.0 and words.y + words.height <= F64(height)
}

test "asking for a lesson puts a label away" {
  tab = open_old_cellar([5])
  tab.click("Mellow Polka Rosé")
  tab.click("Show me two")
  expect tab.texts(css(".stage p")) == ["She's showing you. Stomp to take over."]
}

test "a stomp sounds while a label is up, and puts it away" {
  tab = bottle(five_bar_waltz)
  tab.press_in("Put the bottle back", "f")
  tab.press("j")
  expect Speaker.stomps.size == 20 and tab.count(css(".label")) == 0
}

type Occasion = danced | replayed | sent

// Dances a waltz and bows, or returns this far into its replay or its link's.
fn reach_the_bow(occasion: Occasion, keys: Str, address: Str, bow: Duration) -> BrowserTab {
  tab = if occasion == :sent { open_page(address) } else { dance(keys) }
  if occasion != :sent { tab.press("b") }
  if occasion != :danced {
    wait(4s)
    _ = uncork_it(tab)
    wait(bow)
  }

  tab
}

test "on a phone, the label waits until everyone has been seen to bow" {
  set_time_limit(180s)
  occasion = each(Occasion.all)
  tab = reach_the_bow(occasion, waltz_to_a_downbeat, bowed_waltz_link, 15_700ms)
  (width, height) = each((390, 664), (844, 340))
  tab.resize(width, height)
  tab.set_frame_rate(20)
  wait(1600ms)
  expect tab.count(css(".mood-bowing")) == 4 and tab.count(css(".hand > *")) == 0
  for figure in tab.bounding_boxes(css(".mood-bowing")) {
    expect figure.y >= 0.0 and figure.y + figure.height <= F64(height)
  }

  wait(800ms)
  expect label_text(tab) == ""
  wait(500ms)
  expect label_text(tab)
    == if occasion == :sent { as_gift(bowed_waltz_label) } else { bowed_waltz_label }
}

// Returns 3.7 seconds into a one-bar waltz whose chord is at 4.8. On the shelf there's also a
// polka, which has no music.
fn reach_the_last_bar(occasion: Occasion) -> BrowserTab {
  open_old_cellar([5]).close()
  reach_the_bow(occasion, "fjj".repeat(3) + "f", one_bar_waltz_link, 3700ms)
}

test "after any bow, the label comes from 1.4 to 1.8 seconds after the chord, and hides nobody" {
  set_time_limit(120s)
  tab = reach_the_last_bar(each(Occasion.all))
  tab.set_frame_rate(20)
  stamps: List<(Int, Foot)> = each([], [(4800, :heavy), (5799, :light)])
  always(
    () => label_text(tab) == "",
    () => {
      stamp(tab, stamps)
      wait(399ms)
    },
  )

  wait(401ms)
  expect label_text(tab).contains("1 bar in three") and tab.count(css(".mood-bowing")) == 0
}

test "a bow's label stays down if anything else has been started or opened" {
  set_time_limit(120s)
  tab = reach_the_last_bar(each(Occasion.danced, :sent))
  wait(1100ms)
  interrupt(tab, each(Interruption.all))
  shown = tab.texts(css(".label"))
  expect not label_text(tab).contains("1 bar in three")
  always(() => tab.texts(css(".label")) == shown, () => wait(2s))
}

test "a label that's opened before the chord keeps a bow's down, unless it's gone by the bow" {
  set_time_limit(120s)
  open_old_cellar([5]).close()
  tab = open_page(one_bar_waltz_link)
  _ = uncork_it(tab)
  (time, is_put_back) = each((1s, true), (1s, false), (4500ms, false))
  wait(time)
  tab.click("Mellow Polka Rosé")
  if is_put_back { tab.click("Put the bottle back") }
  wait(10s)
  expect label_text(tab).contains(if is_put_back { "1 bar in three" } else { "5 bars in two" })
}

test "a gift that's pasted during a replay is still up when that ends" {
  set_time_limit(120s)
  tab = bottle(six_bar_polka)
  _ = uncork_it(tab)
  wait(2s)
  tab.visit(bowed_waltz_link)
  expect tab.is_visible("Stop") and says(tab) == "Uncorked. Stomp to take over."
  wait(10s)
  expect label_text(tab) == as_gift(bowed_waltz_label) and says(tab) == invitation
}

test "however a replay ends, it leaves a gift's label up" {
  set_time_limit(120s)
  tab = open_page(one_bar_waltz_link)
  if each(false, true) { finish(tab, six_bar_polka) }
  _ = uncork_it(tab)
  wait(each(1s, 4500ms))
  if each(false, true) { tab.click("Stop") }
  tab.visit(bowed_waltz_link)
  always(() => label_text(tab) == as_gift(bowed_waltz_label), () => wait(10s))
  expect tab.is_enabled("Uncork")
}

const stumbled_waltz_label = "Lively Waltz Noir; 13 bars in three; 150 beats a minute"

// The polka's link is pasted at 15.65 seconds, which is when this returns.
fn paste_a_gift_into_the_waltz() -> BrowserTab {
  tab = open_page()
  tread(tab, "fjj".repeat(13))
  tread(tab, "f", period: 50ms)
  tab.visit(seven_bar_polka_link)
  expect label_text(tab) == as_gift(seven_bar_polka_label) and tab.is_disabled("Uncork")
  expect says(tab).starts_with("The whole band is playing a waltz.")
  tab
}

test "the label of the player's own stumble takes the place of a gift's" {
  set_time_limit(120s)
  tab = paste_a_gift_into_the_waltz()
  wait(10s)
  expect label_text(tab) == stumbled_waltz_label and shelf(tab) == "13"
  tab.click("Open the gift")
  expect label_text(tab) == as_gift(seven_bar_polka_label)
}

test "the label of the player's own bow leaves a gift's up" {
  set_time_limit(120s)
  tab = paste_a_gift_into_the_waltz()
  press_after(tab, [(50, "b")])
  always(() => label_text(tab) == as_gift(seven_bar_polka_label), () => wait(10s))
  expect says(tab) == invitation and shelf(tab) == "11"
}

test "a broken link's message gives way to a replay's stumble, but not to its bow" {
  set_time_limit(120s)
  (tab, has_bow) = (dance(waltz_to_a_downbeat), each(false, true))
  if has_bow { tab.press("b") }
  wait(5s)
  _ = uncork_it(tab)
  wait(2s)
  tab.visit(broken_link)
  message = label_text(tab)
  expect message.starts_with("This bottle broke on the way")
  always(() => label_text(tab) == message and tab.is_visible("Stop"), () => wait(14s))
  wait(10s)
  expect Speaker.bottled.size == 40
  expect label_text(tab) == if has_bow { message } else { stumbled_waltz_label }
}

test "a replay's label takes the place of one that was picked up, and has its own Keep" {
  set_time_limit(120s)
  bottle(seven_bar_polka).close()
  tab = dance_the_bowed_waltz()
  wait(4s)
  take_down(tab, 1)
  _ = uncork_it(tab)
  wait(2s)
  take_down(tab, 0)
  tab.click("Keep")
  wait(10s)
  expect label_text(tab) == seven_bar_polka_label and not tab.is_checked("Keep")
  expect shelf(tab) == "11* 7"
}
