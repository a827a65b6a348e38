import test_tabs { BrowserTab, css, open_tab, wait }
import ../sound/speaker { Speaker }
import ../support/listener { Recorder }
import ../support/player { tread }

with test_tabs, Speaker = Recorder {}

fn in_the_vat(tab: BrowserTab) -> List<Str> {
  ["bassist", "drummer", "fiddler"].filter(name => tab.count(css(".{name}.playing")) == 1)
}

test "the neighbors climb in one by one, take fright at a stop, fall over and climb out" {
  tab = open_tab("/")
  expect in_the_vat(tab).is_empty()
  tread(tab, "fj".repeat(5))
  expect in_the_vat(tab) == ["bassist"]
  tread(tab, "fj".repeat(4))
  expect in_the_vat(tab) == ["bassist", "drummer"]
  tread(tab, "fj".repeat(4))
  expect in_the_vat(tab) == ["bassist", "drummer", "fiddler"]
  expect tab.count(css(".mood-glad")) == 4
  wait(1500ms)
  expect tab.count(css(".mood-alarmed")) == 3
  wait(2s)
  expect in_the_vat(tab).size == 3 and tab.count(css(".label")) == 1
  expect (tab.attribute(css(".bassist .body"), "transform") else "").starts_with("translate(0 45.")
  wait(1500ms)
  expect in_the_vat(tab).is_empty() and tab.count(css(".mood-calm")) == 4
}

test "after a bow, everyone in the vat bows on the chord, and nobody takes fright or falls" {
  set_time_limit(120s)
  tab = open_tab("/")
  tab.set_frame_rate(10)
  tread(tab, "fjj".repeat(each(4, 8)) + "fb")
  wait(300ms)
  expect tab.count(css(".mood-bowing")) == 0
  bowing = in_the_vat(tab).size + 1
  always(() => tab.count(css(".mood-alarmed")) == 0, () => wait(600ms))
  expect tab.count(css(".mood-bowing")) == bowing
  expect (tab.attribute(css(".bassist .body"), "transform") else "").starts_with("translate(0 7.")
  wait(1500ms)
  expect in_the_vat(tab).is_empty() and tab.count(css(".mood-calm")) == 4
}

test "a stomp raises the other foot, and the heavy one makes the bigger splash" {
  tab = open_tab("/")
  (key, raised, drops) = each(("f", 2, 16), ("j", 1, 7))
  tread(tab, key, period: 200ms)
  expect tab.count(css(".treader .raised")) == 1
  expect tab.count(css(".treader .raised:nth-child({raised})")) == 1
  expect tab.count(css(".splashes circle")) == drops
  wait(1s)
  expect tab.count(css(".treader .raised")) == 0 and tab.count(css(".splashes circle")) == 0
}

test "the lanterns light as confidence grows, and go out after the dance" {
  tab = open_tab("/")
  expect tab.count(css(".lantern.lit")) == 0
  tread(tab, "fjjfjjf")
  expect tab.count(css(".lantern.lit")) == 4
  tread(tab, "jjf".repeat(8))
  expect tab.count(css(".lantern.lit")) == 10
  wait(8s)
  expect tab.count(css(".lantern.lit")) == 0
}
