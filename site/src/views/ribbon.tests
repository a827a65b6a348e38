import test_tabs { css, open_tab, wait }
import ../player { Recorder, tread }
import ../sound/speaker { Speaker }

with test_tabs, Speaker = Recorder {}

test "the ribbon counts the band's bars under the stomps, and gives the tempo" {
  set_time_limit(120s)
  tab = open_tab("/")
  tread(tab, "fjjfjfj".repeat(5), period: 300ms)
  tread(tab, "f", period: 100ms)

  // Six seconds hold the last twenty of them.
  expect tab.texts(css(".ribbon text")).join("") == "34567" + "1234567" + "1234567" + "1"
  expect tab.count(css(".ribbon .foot-heavy")) == 9 and tab.count(css(".ribbon .foot-light")) == 11
  expect tab.count(css(".ribbon .downbeat line")) == 3
  expect tab.texts(css(".tempo strong")) == ["200"]

  // The last stomp and its bar line have both rolled a sixtieth of the way from 97%.
  for (mark, name) in [("circle:last-of-type", "cx"), ("g:last-of-type line", "x1")] {
    place = tab.attribute(css(".ribbon {mark}"), name)?.strip_suffix("%")?.to_float() else 0.0
    expect place.is_near(95.3, 0.4)
  }

  wait(15s)
  expect tab.count(css(".ribbon text")) == 0 and tab.texts(css(".tempo strong")) == ["–"]
}
