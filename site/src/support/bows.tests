// Two waltzes that end with a bow, and what a player can do from then until the label is up.
import random
import test_tabs { BrowserTab, wait }
import ../rules/step { Foot }
import ../sound/speaker { Speaker }
import ./listener { Recorder }
import ./player { dance, press_after }
import ./samples { bowed_waltz_link, broken_link, waltz_to_a_downbeat }

with test_tabs, Speaker = Recorder {}

// Returns at its bow, which is at 15.7 seconds. The chord is at 16.8.
pub fn dance_the_bowed_waltz() -> BrowserTab {
  tab = dance(waltz_to_a_downbeat)
  tab.press("b")
  tab
}

// Returns at its bow, which is at 3.7 seconds. The chord is at 4.8.
pub fn dance_the_one_bar_waltz() -> BrowserTab {
  tab = dance("fjj".repeat(3) + "f")
  tab.press("b")
  tab
}

// Some stomps from that bow until a second after its chord, with one at a moment that matters.
// Each run of a page is slow, so there are fewer draws than a test's parameters would get.
pub fn some_stamps() -> List<(Int, Foot)> {
  moment = each(3700, 3710, 4700, 4719, 4720, 4721, 4740, 4799, 4800, 4801, 5200, 5799)
  var rng = random.new(moment), stamps: List<(Int, Foot)> = [(moment, :heavy)]
  for _ in 0..rng.below(6) {
    stamps.push((3700 + rng.below(2100), Foot.all[rng.below(2)]))
  }

  stamps.sorted_by(it => it.0)
}

// Begins at the one-bar waltz's bow, and returns a second after its chord.
pub fn stamp(tab: BrowserTab, stamps: [(Int, Foot)]) {
  var now = 3700
  for (time, foot) in stamps {
    sounded = Speaker.stomps.size
    press_after(tab, [(time - now, if foot == :heavy { "f" } else { "j" })])
    expect Speaker.stomps[sounded..] == [foot]
    now = time
  }

  wait(Duration.from_ms(5800 - now))
}

// All that can be started or opened while a label is on its way.
pub type Interruption = dance | lesson | replay | label | label_put_back | gift | broken_link

// Begins at the one-bar waltz's chord, and takes 1.2 seconds.
pub fn interrupt(tab: BrowserTab, interruption: Interruption) {
  early = if interruption == :dance { 1200ms } else { each(0ms, 600ms, 1200ms) }
  wait(early)
  match interruption {
    :dance => tab.press("f")
    :lesson => tab.click("Show me two")
    :label | :label_put_back => tab.click("Mellow Polka Rosé")
    :gift | :replay => tab.visit(bowed_waltz_link)
    :broken_link => tab.visit(broken_link)
  }

  if interruption == :label_put_back { tab.click("Put the bottle back") }
  if interruption == :replay { tab.click("Uncork") }
  wait(1200ms - early)
}
