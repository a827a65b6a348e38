import test_tabs { becomes_true, css, open_tab, wait }
import ./sound/speaker { Speaker }
import ./support/listener { Recorder }
import ./support/player { says }

with test_tabs, Speaker = Recorder {}

test "a lesson stomps the keys on its card, brings in the whole band, and ends by itself" {
  tab = open_tab("/")
  tab.set_frame_rate(4)
  (name, keys, dance) =
    each(("two", "FJ", "polka"), ("three", "FJJ", "waltz"), ("seven", "FJJFJFJ", "kalamatianos"))
  expect tab.texts(css(".meter-{name} kbd")).join("") == keys
  tab.click("Show me {name}")
  wait(20s)
  stomped = Speaker.stomps.map(foot => if foot == :heavy { "F" } else { "J" }).join("")
  expect stomped.starts_with(keys.repeat(6))
  expect says(tab).starts_with("The whole band is playing a {dance}.")
  wait(15s)
  expect says(tab) == "And that's the dance. Stomp to start another."
  expect tab.is_visible("Show me {name}")
}

test "a second lesson changes the step without stopping the band" {
  tab = open_tab("/")
  tab.set_frame_rate(4)
  tab.click("Show me two")
  wait(12s)
  tab.click("Show me three")
  always(() => tab.count(css(".neighbor.playing")) == 3, () => wait(8s))
  expect says(tab).starts_with("The whole band is playing a waltz.")
}

test "a lesson stops when it's told to, or when the player takes over" {
  tab = open_tab("/")
  tab.click("Show me seven")
  wait(1s)
  expect tab.is_visible("She's showing you. Stomp to take over.")
  if each(true, false) { tab.click("Stop showing seven") } else { tab.press("f") }
  count = Speaker.stomps.size
  wait(3s)
  expect Speaker.stomps.size == count
  expect not tab.is_visible("She's showing you. Stomp to take over.")
}

test "on a phone, a lesson scrolls back up to the vat" {
  tab = open_tab("/")
  tab.resize(390, 640)
  tab.click("Show me seven")
  expect becomes_true(1s, () => tab.bounding_box(css(".stage")).y == 0.0)
}
