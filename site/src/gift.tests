// A gift stays within reach for the whole visit.
import random
import test_tabs { BrowserTab, css, wait }
import ./sound/speaker { Speaker }
import ./support/listener { Recorder, closing_chords }
import ./support/player { finish, label_text, open_page, says, shelf, take_down, uncork_it }
import ./support/samples {
  as_gift, bowed_waltz_label, bowed_waltz_link, broken_link, one_bar_waltz_label,
  one_bar_waltz_link, open_old_cellar,
}

with test_tabs, Speaker = Recorder {}

const six_bar_polka = "fj".repeat(7)
const invitation = "A gift! Uncork it to hear the dance."

test "a gift asks to be uncorked, and can be opened again after a stomp has put it away" {
  set_time_limit(120s)
  tab = open_page(bowed_waltz_link)
  expect says(tab) == invitation and label_text(tab) == as_gift(bowed_waltz_label)
  tab.press("f")
  expect label_text(tab) == "" and says(tab).starts_with("The neighbors are listening.")
  wait(6s)
  finish(tab, six_bar_polka)
  tab.click("Open the gift")
  expect label_text(tab) == as_gift(bowed_waltz_label) and says(tab) == invitation

  start = uncork_it(tab)
  wait(20s)
  expect Speaker.bottled.size == 40 and closing_chords(start) == [16_800.0] and shelf(tab) == "6"
  tab.click("Open the gift")
  tab.click("Keep")
  expect shelf(tab) == "11* 6"

  tab.click("Open the gift")
  for key in ["f", "j"] { tab.press(key) }
  expect Speaker.stomps == [:heavy, :light]
}

test "a gift that's pasted during a replay is still up when that ends" {
  set_time_limit(120s)
  tab = open_page()
  finish(tab, six_bar_polka)
  _ = uncork_it(tab)
  wait(2s)
  tab.visit(bowed_waltz_link)
  expect tab.is_visible("Stop") and says(tab) == "Uncorked. Stomp to take over."
  wait(10s)
  expect label_text(tab) == as_gift(bowed_waltz_label) and says(tab) == invitation
}

// All that can put a label away, or put another in its place.
type Doing = stomp | dance | close | take_down | uncork | stop | lesson | paste | paste_broken

fn click_if_there(tab: BrowserTab, control: Str) {
  if tab.is_visible(control) and tab.is_enabled(control) { tab.click(control) }
}

test "whatever is done on a visit, its latest gift can be opened again, and isn't shelved" {
  set_time_limit(120s)
  var rng = random.new(each(1..=6))
  var doings: List<Doing> = Doing.all
  var latest = as_gift(bowed_waltz_label)
  rng.shuffle(edit doings)
  tab = open_page(bowed_waltz_link)
  for doing in doings {
    match doing {
      :stomp => tab.press("j")
      :dance => finish(tab, six_bar_polka)
      :close => click_if_there(tab, "Put the bottle back")
      :take_down => if tab.count(css(".shelf button")) > 0 { take_down(tab, 0) }
      :uncork => click_if_there(tab, "Uncork")
      :stop => click_if_there(tab, "Stop")
      :lesson => click_if_there(tab, "Show me two")
      :paste => {
        tab.visit(one_bar_waltz_link)
        latest = as_gift(one_bar_waltz_label)
      }
      :paste_broken => tab.visit(broken_link)
    }

    wait(Duration.from_ms(rng.below(3000)))
    saved = tab.stored(:unsent, "cellar")
    tab.click("Open the gift")
    expect label_text(tab) == latest and tab.stored(:unsent, "cellar") == saved
    expect (says(tab) == invitation) == tab.is_enabled("Uncork")
  }
}

test "however a replay ends, it leaves a gift's label up" {
  set_time_limit(120s)
  tab = open_page(one_bar_waltz_link)
  if each(false, true) { finish(tab, six_bar_polka) }
  _ = uncork_it(tab)
  wait(each(1s, 4500ms))
  if each(false, true) { tab.click("Stop") }
  tab.visit(bowed_waltz_link)
  always(() => label_text(tab) == as_gift(bowed_waltz_label), () => wait(10s))
  expect tab.is_enabled("Uncork")
}

test "there's no gift to open on a visit that had none, or only a broken one" {
  expect not open_page(each("/", broken_link)).is_visible("Open the gift")
}

test "the button for a gift moves nothing and covers no bottle, on any screen" {
  set_time_limit(120s)
  tab = open_old_cellar([30, 29, 28, 27, 26, 25, 24, 23, 22, 21])
  (width, height) = each((1280, 800), (340, 640))
  tab.resize(width, height)
  bottles = tab.bounding_boxes(css(".shelf button"))
  tab.visit(one_bar_waltz_link)
  button = tab.bounding_box("Open the gift")
  expect tab.bounding_boxes(css(".shelf button")) == bottles
  expect not bottles.any(bottle => bottle.overlaps(button))
}
