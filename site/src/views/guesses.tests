import test_tabs { BrowserTab, css, open_tab, wait }
import ../sound/speaker { Speaker }
import ../support/listener { Recorder }
import ../support/player { says, tread }

with test_tabs, Speaker = Recorder {}

fn standings(tab: BrowserTab) -> Text { tab.texts(css(".standing")).join(", ") }

test "the cards show each meter's share and tempo, and are cleared after the dance" {
  tab = open_tab("/")
  expect tab.count(css(".grape")) == 0
  tread(tab, "fjjfjjf", period: 375ms)
  expect tab.texts(css(".confidence strong")) == ["35%"]
  expect (tab.attribute(css(".level"), "style") else "").contains("35%")
  tread(tab, "jjfjj", period: 375ms)
  expect tab.texts(css(".share")) == ["0%", "100%", "0%"]
  expect tab.texts(css(".joined")) == ["bass"]
  expect tab.name_of(css(".meter-three svg")) == "Likeliest at 160 beats a minute"

  // 160 is two doublings of 40, so its grape hangs at 12 + 2 × 70.
  place = tab.attribute(css(".meter-three .grape:first-of-type"), "transform") else ""
  expect place.starts_with("translate(152 ")
  wait(8s)
  expect tab.count(css(".grape")) == 0 and tab.texts(css(".confidence strong")) == ["0%"]
  expect standings(tab) == "polka, waltz, kalamatianos"
}

test "a rival is seen to lead for two bars, and only then is it played" {
  set_time_limit(120s)
  tab = open_tab("/")
  tread(tab, "fjj".repeat(8))
  var seen = List<Text>()
  for key in "fj".repeat(10).chars {
    tread(tab, "{key}")
    if seen.last() != standings(tab) { seen.push(standings(tab)) }
    if standings(tab).starts_with("has led") {
      expect says(tab) == "Is that in two? Keep it up, and the band will follow."
    }
  }

  expect seen[seen.size - 4..] == [
    "has led 0 of 2 bars, playing, kalamatianos",
    "has led 1 of 2 bars, playing, kalamatianos",
    "has led 2 of 2 bars, playing, kalamatianos",
    "playing, waltz, kalamatianos",
  ]
}
