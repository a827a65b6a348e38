import test_tabs { BrowserTab, css, open_tab, wait }
import ../sound/speaker { Speaker }
import ../support/listener { Recorder }
import ../support/player { tread }

with test_tabs, Speaker = Recorder {}

// How far across the ribbon something is, as a percentage.
fn place(tab: BrowserTab, mark: Str, name: Str) -> F64 {
  tab.attribute(css(".ribbon {mark}"), name)?.strip_suffix("%")?.to_float() else 0.0
}

test "the ribbon counts the band's bars under the stomps, and gives the tempo" {
  set_time_limit(120s)
  tab = open_tab("/")
  tread(tab, "fjjfjfj".repeat(5), period: 300ms)
  tread(tab, "f", period: 100ms)

  // Six seconds hold the last twenty of them.
  expect tab.texts(css(".ribbon text")).join("") == "34567" + "1234567" + "1234567" + "1"
  expect tab.count(css(".ribbon .foot-heavy")) == 9 and tab.count(css(".ribbon .foot-light")) == 11
  expect tab.count(css(".ribbon .downbeat line")) == 3
  expect tab.texts(css(".tempo strong")) == ["200"]

  // The last stomp and its bar line have both rolled a sixtieth of the way from 97%.
  for (mark, name) in [("circle:last-of-type", "cx"), ("g:last-of-type line", "x1")] {
    expect place(tab, mark, name).is_near(95.3, 0.4)
  }

  wait(15s)
  expect tab.count(css(".ribbon text")) == 0 and tab.texts(css(".tempo strong")) == ["–"]
}

// The band's beats are at 22.0 and 24.8 seconds, and each second is a sixth of the ribbon.
test "a held chord is a line with no number, which grows until the downbeat and then rolls away" {
  set_time_limit(120s)
  tab = open_tab("/")
  tab.set_frame_rate(10)
  tread(tab, "fjjfjfj".repeat(6) + "fjjfjf" + "fjjfjfj")
  expect tab.count(css(".ribbon .hold")) == 0
  tread(tab, "fjj")
  tread(tab, "f", period: 300ms)
  expect tab.texts(css(".ribbon text")).join("") == "34567" + "1234567"
  expect place(tab, ".hold", "x1").is_near(75.3, 2.0)
  expect place(tab, ".hold", "x2").is_near(97.0, 2.0)

  wait(100ms)
  tread(tab, "jfj" + "fjj")
  expect tab.texts(css(".ribbon text")).join("").ends_with("34567" + "1234")
  expect place(tab, ".hold", "x1").is_near(33.7, 2.0)
  expect place(tab, ".hold", "x2").is_near(75.5, 2.0)
  wait(6s)
  expect tab.count(css(".ribbon .hold")) == 0
}
