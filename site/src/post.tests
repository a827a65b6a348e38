// Sending a bottle as a link, and opening one as a gift.
import random
import test_tabs { BrowserTab, css, open_tab, wait }
import ./sound/speaker { Speaker }
import ./support/listener { Recorder, closing_chords, notes_from }
import ./support/player {
  bottle, copy_link, finish, label_text, open_page, says, shelf, take_down, uncork_it,
}
import ./support/samples {
  as_gift, bowed_waltz_label, bowed_waltz_link, broken_link, five_bar_waltz, invitation,
  one_bar_waltz_label, one_bar_waltz_link, open_old_cellar, six_bar_polka,
}

with test_tabs, Speaker = Recorder {}

test "a link opens as a gift, in silence, plays its dance, and enters the cellar only by Keep" {
  set_time_limit(180s)
  sender = open_page(browser: "sender")
  finish(sender, "fjjfjfj".repeat(6) + "fjjfjf" + "fjjfjfj".repeat(4))
  (address, danced) = (copy_link(sender), notes_from(0.0))

  tab = open_page(address)
  wait(5s)
  expect tab.is_visible("A gift") and tab.texts(css(".label p"))[0] == "9 bars in seven"
  expect notes_from(0.0) == danced and Speaker.stomps.size == 76 and Speaker.bottled.is_empty()

  start = uncork_it(tab)
  wait(35s)
  expect notes_from(start) == danced and closing_chords(start) == [33_340.0]
  expect Speaker.held.map(chord => ((chord.from - start).round(), (chord.until - start).round()))
    == [(22_200.0, 24_800.0)]
  expect tab.is_visible("A gift") and tab.stored(:unsent, "cellar") is none

  tab.click("Keep")
  expect shelf(tab) == "9*" and not tab.is_visible("A gift")
  tab.click("Keep")
  tab.reload()
  expect tab.is_visible("A gift") and not tab.is_checked("Keep")
  tab.click("Keep")
  expect shelf(tab) == "9*"
}

test "a gift is the newest bottle once it's kept, and is refused if nine are" {
  set_time_limit(120s)
  sender = bottle(five_bar_waltz)
  address = copy_link(sender)
  sender.close()
  tab = open_old_cellar([30, 29, 28, 27, 26, 25, 24, 23, 22, 21], browser: "friend")
  has_room = each(true, false)
  for place in (if has_room { 2 } else { 1 })..10 {
    take_down(tab, place)
    tab.click("Keep")
  }

  tab.visit(address)
  tab.click("Keep")
  expect tab.is_visible("You can keep nine. Let one go first.") == not has_room
  expect shelf(tab)
    == (if has_room { "5* 30" } else { "30 29*" }) + " 28* 27* 26* 25* 24* 23* 22* 21*"
}

test "a link that's damaged says so, and the page works as usual" {
  set_time_limit(120s)
  tab = bottle(five_bar_waltz)
  (address, saved) = (copy_link(tab), tab.stored(:unsent, "cellar"))
  middle = address.size / 2
  changed = address[..middle] + (if address[middle] == 'A' { "B" } else { "A" })
  for damaged in [address[..address.size - 10], changed + address[middle + 1..], "/#%"] {
    friend = open_tab(damaged)
    expect friend.is_visible("This bottle broke on the way") and not friend.is_visible("Keep")
    stomps = Speaker.stomps.size
    friend.press("f")
    expect Speaker.stomps.size == stomps + 1
    expect not friend.is_visible("This bottle broke on the way")
    expect friend.stored(:unsent, "cellar") == saved
  }
}

test "a label's controls and a replay's fit on the stage of a phone, either way up" {
  set_time_limit(120s)
  tab = bottle(five_bar_waltz)
  (width, height) = each((340, 640), (844, 390))
  tab.resize(width, height)
  tab.visit(copy_link(tab))
  _ = uncork_it(tab)
  take_down(tab, 0)
  wait(1s)
  stage = tab.bounding_box(css(".stage"))
  for control in ["Put the bottle back", "Uncork", "Keep", "Copy link", "Stop"] {
    box = tab.bounding_box(control)
    expect stage.x <= box.x and box.x + box.width <= stage.x + stage.width
    expect stage.y <= box.y and box.y + box.height <= stage.y + stage.height
  }

  expect not tab.bounding_box(css(".label")).overlaps(tab.bounding_box("Stop"))
}

test "a gift asks to be uncorked, and can be opened again after a stomp has put it away" {
  set_time_limit(120s)
  tab = open_page(bowed_waltz_link)
  expect says(tab) == invitation and label_text(tab) == as_gift(bowed_waltz_label)
  tab.press("f")
  expect label_text(tab) == "" and says(tab).starts_with("The neighbors are listening.")
  wait(6s)
  finish(tab, six_bar_polka)
  tab.click("Open the gift")
  expect label_text(tab) == as_gift(bowed_waltz_label) and says(tab) == invitation

  start = uncork_it(tab)
  wait(20s)
  expect Speaker.bottled.size == 40 and closing_chords(start) == [16_800.0] and shelf(tab) == "6"
  tab.click("Open the gift")
  tab.click("Keep")
  expect shelf(tab) == "11* 6"

  tab.click("Open the gift")
  for key in ["f", "j"] { tab.press(key) }
  expect Speaker.stomps == [:heavy, :light]
}

// All that can put a label away, or put another in its place.
type Doing = stomp | dance | close | take_down | uncork | stop | lesson | paste | paste_broken

fn click_if_there(tab: BrowserTab, control: Str) {
  if tab.is_visible(control) and tab.is_enabled(control) { tab.click(control) }
}

test "whatever is done on a visit, its latest gift can be opened again, and isn't shelved" {
  set_time_limit(120s)
  var rng = random.new(each(1..=6))
  var doings: List<Doing> = Doing.all
  var latest = as_gift(bowed_waltz_label)
  rng.shuffle(edit doings)
  tab = open_page(bowed_waltz_link)
  for doing in doings {
    match doing {
      :stomp => tab.press("j")
      :dance => finish(tab, six_bar_polka)
      :close => click_if_there(tab, "Put the bottle back")
      :take_down => if tab.count(css(".shelf button")) > 0 { take_down(tab, 0) }
      :uncork => click_if_there(tab, "Uncork")
      :stop => click_if_there(tab, "Stop")
      :lesson => click_if_there(tab, "Show me two")
      :paste => {
        tab.visit(one_bar_waltz_link)
        latest = as_gift(one_bar_waltz_label)
      }
      :paste_broken => tab.visit(broken_link)
    }

    wait(Duration.from_ms(rng.below(3000)))
    saved = tab.stored(:unsent, "cellar")
    tab.click("Open the gift")
    expect label_text(tab) == latest and tab.stored(:unsent, "cellar") == saved
    expect (says(tab) == invitation) == tab.is_enabled("Uncork")
  }
}

test "there's no gift to open on a visit that had none, or only a broken one" {
  expect not open_page(each("/", broken_link)).is_visible("Open the gift")
}

test "the button for a gift moves nothing and covers no bottle, on any screen" {
  set_time_limit(120s)
  tab = open_old_cellar([30, 29, 28, 27, 26, 25, 24, 23, 22, 21])
  (width, height) = each((1280, 800), (340, 640))
  tab.resize(width, height)
  bottles = tab.bounding_boxes(css(".shelf button"))
  tab.visit(one_bar_waltz_link)
  button = tab.bounding_box("Open the gift")
  expect tab.bounding_boxes(css(".shelf button")) == bottles
  expect not bottles.any(bottle => bottle.overlaps(button))
}
