import test_tabs { css, open_tab, wait }
import ./sound/speaker { Speaker }
import ./support/listener { Recorder, closing_chords, notes_from }
import ./support/player { bottle, copy_link, finish, open_page, shelf, take_down, uncork_it }
import ./support/samples { five_bar_waltz, open_old_cellar }

with test_tabs, Speaker = Recorder {}

test "a link opens as a gift, in silence, plays its dance, and enters the cellar only by Keep" {
  set_time_limit(180s)
  sender = open_page(browser: "sender")
  finish(sender, "fjjfjfj".repeat(6) + "fjjfjf" + "fjjfjfj".repeat(4))
  (address, danced) = (copy_link(sender), notes_from(0.0))

  tab = open_page(address)
  wait(5s)
  expect tab.is_visible("A gift") and tab.texts(css(".label p"))[0] == "9 bars in seven"
  expect notes_from(0.0) == danced and Speaker.stomps.size == 76 and Speaker.bottled.is_empty()

  start = uncork_it(tab)
  wait(35s)
  expect notes_from(start) == danced and closing_chords(start) == [33_340.0]
  expect Speaker.held.map(chord => ((chord.from - start).round(), (chord.until - start).round()))
    == [(22_200.0, 24_800.0)]
  expect tab.is_visible("A gift") and tab.stored(:unsent, "cellar") is none

  tab.click("Keep")
  expect shelf(tab) == "9*" and not tab.is_visible("A gift")
  tab.click("Keep")
  tab.reload()
  expect tab.is_visible("A gift") and not tab.is_checked("Keep")
  tab.click("Keep")
  expect shelf(tab) == "9*"
}

test "a gift is the newest bottle once it's kept, and is refused if nine are" {
  set_time_limit(120s)
  sender = bottle(five_bar_waltz)
  address = copy_link(sender)
  sender.close()
  tab = open_old_cellar([30, 29, 28, 27, 26, 25, 24, 23, 22, 21], browser: "friend")
  has_room = each(true, false)
  for place in (if has_room { 2 } else { 1 })..10 {
    take_down(tab, place)
    tab.click("Keep")
  }

  tab.visit(address)
  tab.click("Keep")
  expect tab.is_visible("You can keep nine. Let one go first.") == not has_room
  expect shelf(tab)
    == (if has_room { "5* 30" } else { "30 29*" }) + " 28* 27* 26* 25* 24* 23* 22* 21*"
}

test "a link that's damaged says so, and the page works as usual" {
  set_time_limit(120s)
  tab = bottle(five_bar_waltz)
  (address, saved) = (copy_link(tab), tab.stored(:unsent, "cellar"))
  middle = address.size / 2
  changed = address[..middle] + (if address[middle] == 'A' { "B" } else { "A" })
  for damaged in [address[..address.size - 10], changed + address[middle + 1..], "/#%"] {
    friend = open_tab(damaged)
    expect friend.is_visible("This bottle broke on the way") and not friend.is_visible("Keep")
    stomps = Speaker.stomps.size
    friend.press("f")
    expect Speaker.stomps.size == stomps + 1
    expect not friend.is_visible("This bottle broke on the way")
    expect friend.stored(:unsent, "cellar") == saved
  }
}

test "a label's controls and a replay's fit on the stage of a phone, either way up" {
  set_time_limit(120s)
  tab = bottle(five_bar_waltz)
  (width, height) = each((340, 640), (844, 390))
  tab.resize(width, height)
  tab.visit(copy_link(tab))
  _ = uncork_it(tab)
  take_down(tab, 0)
  wait(1s)
  stage = tab.bounding_box(css(".stage"))
  for control in ["Put the bottle back", "Uncork", "Keep", "Copy link", "Stop"] {
    box = tab.bounding_box(control)
    expect stage.x <= box.x and box.x + box.width <= stage.x + stage.width
    expect stage.y <= box.y and box.y + box.height <= stage.y + stage.height
  }

  expect not tab.bounding_box(css(".label")).overlaps(tab.bounding_box("Stop"))
}
