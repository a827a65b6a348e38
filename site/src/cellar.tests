// The shelf, Keep, and what the browser saves.
import test_tabs { TabStorageArea, css, open_tab, wait }
import ./sound/speaker { Speaker }
import ./support/listener { Recorder, closing_chords }
import ./support/player { bottle, finish, lower_frame_rate, open_page, shelf, take_down, uncork_it }
import ./support/samples { five_bar_waltz, open_cellar_of, open_old_cellar, saved_bottle }

with test_tabs, Speaker = Recorder {}

test "a finished dance is bottled, and is still in the cellar after a reload" {
  tab = bottle(five_bar_waltz)
  label: List<Text> = ["Lively Waltz Noir", "5 bars in three", "150 beats a minute"]
  expect tab.texts(css(".label h2, .label p")) == label
  tab.reload()
  expect tab.count(css(".label")) == 0
  tab.click("Lively Waltz Noir")
  expect tab.texts(css(".label h2, .label p")) == label
  tab.click("Put the bottle back")
  expect tab.count(css(".label")) == 0
}

test "a bottle from before there was Uncork says that it has no music, and a new one doesn't" {
  tab = open_old_cellar([5])
  finish(tab, five_bar_waltz)
  tab.reload()
  tab.click("Lively Waltz Noir")
  expect not tab.is_visible("Bottled without its music")
  tab.click("Mellow Polka Rosé")
  expect tab.texts(css(".label p")) == ["5 bars in two", "99 beats a minute"]
  expect tab.is_visible("Bottled without its music")
}

test "a cellar from before it could outlast a crash opens as it was, and loses only its oldest" {
  set_time_limit(120s)
  music = `,"music":"wCULAADBDFDBDFDADFDBDFDBDFDADFDBDFDBDFDADFDBDFALhCBQ"`
  bottles = List.filled_by(10, i => {
    saved_bottle([("three", 30 - i)], tempo: 150, more_fields: "{music},\"is_kept\":{i == 9}")
  })

  tab = open_cellar_of(bottles)
  lower_frame_rate(tab)
  expect shelf(tab) == "30 29 28 27 26 25 24 23 22 21*" and tab.stored(:unsent, "cellar") is none
  start = uncork_it(tab)
  wait(7s)
  expect Speaker.bottled.size == 11 and closing_chords(start) == [4800.0]

  finish(tab, five_bar_waltz)
  tab.reload()
  expect shelf(tab) == "5 30 29 28 27 26 25 24 23 21*"
}

test "the shelf keeps the ten newest, and draws each layer as deep as its beats" {
  tab = open_cellar_of(List.filled(10, saved_bottle([("two", 5), ("three", 10)])))
  finish(tab, five_bar_waltz, period: 250ms)
  expect tab.count(css(".shelf button")) == 10
  expect tab.name_of(css(".shelf button:first-child")) == "Sparkling Waltz Noir"
  for (meter, top, depth) in [("two", "96", "15"), ("three", "51", "45")] {
    layer = css(".shelf button:last-child .meter-{meter}")
    expect tab.attribute(layer, "y") == top and tab.attribute(layer, "height") == depth
  }
}

test "two tabs that finish a dance together both keep their bottles" {
  tabs = [open_page(), open_page()]
  for key in five_bar_waltz.chars {
    for tab in tabs { tab.press("{key}") }
    wait(400ms)
  }

  wait(5s)
  for tab in tabs { expect tab.count(css(".shelf button")) == 2 }
}

test "kept bottles outlast newer ones and a reload, and a tenth is refused" {
  set_time_limit(120s)
  tab = open_old_cellar([30, 29, 28, 27, 26, 25, 24, 23, 22, 21])
  for place in [9, 7] {
    take_down(tab, place)
    tab.click("Keep")
  }

  finish(tab, five_bar_waltz)
  expect shelf(tab) == "5 30 29 28 27 26 25 24 23* 21*"
  finish(tab, five_bar_waltz)
  expect shelf(tab) == "5 5 30 29 28 27 26 25 23* 21*"
  for place in 1..=7 {
    take_down(tab, place)
    tab.click("Keep")
  }

  expect not tab.is_visible("You can keep nine. Let one go first.")
  take_down(tab, 0)
  tab.click("Keep")
  expect tab.is_visible("You can keep nine. Let one go first.") and not tab.is_checked("Keep")

  finish(tab, "fjj".repeat(7))
  tab.reload()
  expect shelf(tab) == "6 5* 30* 29* 28* 27* 26* 25* 23* 21*"
  expect tab.name_of(css(".shelf button:last-child")) == "Mellow Polka Rosé, kept"
  for place in [3, 0] {
    take_down(tab, place)
    tab.click("Keep")
  }

  expect shelf(tab) == "6* 5* 30* 29 28* 27* 26* 25* 23* 21*"
}

test "a bottle that one tab keeps is safe from another's dance, and the limit is for both" {
  first = open_old_cellar([30, 29, 28, 27, 26, 25, 24, 23, 22, 21])
  second = open_tab("/")
  take_down(first, 9)
  take_down(second, 8)
  first.click("Keep")
  finish(first, five_bar_waltz)
  second.click("Keep")
  expect shelf(first) == "22* 5 30 29 28 27 26 25 24 21*"

  for place in 1..=7 {
    take_down(first, place)
    first.click("Keep")
  }

  take_down(second, 8)
  second.click("Keep")
  expect shelf(second) == "22* 5* 30* 29* 28* 27* 26* 25* 24 21*"
}

test "Keep works from the keyboard, and so do the feet afterwards" {
  tab = open_old_cellar([5])
  tab.press_in("Mellow Polka Rosé", "enter")
  for key in ["tab", "space"] { tab.press(key) }
  expect tab.is_checked("Keep")
  for key in ["f", "j"] { tab.press(key) }
  expect Speaker.stomps == [:heavy, :light]
}

test "the page says when the browser won't save" {
  tab = open_old_cellar([5])
  tab.click("Mellow Polka Rosé")
  tab.set_storage_full(true)
  if each(true, false) { tab.click("Keep") } else { finish(tab, five_bar_waltz) }
  expect tab.is_visible("This browser won't save your cellar.")
  tab.click("Put the bottle back")
  expect tab.is_visible("Not saved. Any changes last only until you leave.")

  tab.set_storage_full(false)
  take_down(tab, 0)
  tab.click("Keep")
  expect not tab.is_visible("This browser won't save your cellar.")
  before = shelf(tab)
  tab.reload()
  expect shelf(tab) == before
}

test "a cellar that's damaged or full doesn't spoil the dance" {
  tab = open_tab("/")
  if each(true, false) {
    tab.store(each(TabStorageArea.local, :unsent), "cellar", "vinegar")
  } else {
    tab.set_storage_full(true)
  }

  tab.visit("/")
  finish(tab, five_bar_waltz)
  expect tab.texts(css(".label h2")) == ["Lively Waltz Noir"]
}
