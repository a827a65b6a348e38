import test_tabs { BrowserTab, css, open_tab, wait }
import ./music/arrangement { Note }
import ./support/listener { Recorder }
import ./support/player { lower_frame_rate, open_page, says, tread }

with test_tabs, Speaker = Recorder {}

test "each stomp sounds at once, on the beat or off it" {
  tab = open_tab("/")
  tread(tab, "fj".repeat(8))
  for i, gap in [0ms, 3ms, 137ms, 400ms, 1900ms, 10s] {
    wait(gap)
    tab.key_down("j")
    expect Speaker.stomps.size == 17 + i
    tab.key_up("j")
  }
}

test "keys, arrows and pads each stomp once, on the right foot" {
  tab = open_tab("/")
  for key in ["f", "j", "left", "right", "shift+f", "x", "ctrl+j"] { tab.press(key) }
  tab.click("Light foot")
  tab.press_in("Heavy foot", "enter")
  tab.press_in("Light foot", "space")
  tab.tap("Heavy foot")
  expect Speaker.stomps.map(foot => foot.name).join(" ")
    == "heavy light heavy light heavy light heavy light heavy"
}

test "a key that's held down is one stomp" {
  tab = open_tab("/")
  tab.key_down("f")
  tab.key_repeat("f")
  expect Speaker.stomps.size == 1
}

test "a pad that has the focus stomps once for a held key, and leaves other keys alone" {
  tab = open_tab("/")
  tab.focus("Heavy foot")
  key = each("space", "enter")
  tab.key_down(key)
  tab.key_repeat(key)
  tab.key_up(key)
  for other in ["j", "x"] { tab.press(other) }
  expect Speaker.stomps == [:heavy, :light]
}

test "a right click on a pad isn't a stomp" {
  open_tab("/").right_click("Heavy foot")
  expect Speaker.stomps.is_empty()
}

test "a finger that lifts asks for sound again, as a phone needs" {
  tab = open_tab("/")
  tab.finger_down("Heavy foot", 30.0, 30.0)
  wakes = Speaker.wakes
  tab.finger_up()
  expect Speaker.wakes > wakes and Speaker.stomps == [:heavy]
}

test "a dance runs from the first stomp to the closing chord, and then another can begin" {
  set_time_limit(120s)
  tab = open_tab("/")
  expect says(tab) == "Stomp a steady beat: heavy, light, heavy, light…"
  tread(tab, "fjj")
  expect says(tab) == "The neighbors are listening. Keep it steady…"
  expect Speaker.notes.is_empty()
  tread(tab, "fjj".repeat(3))
  expect says(tab) == "Bruno is in with the bass. Keep going to win over Tilda."
  tread(tab, "fjj".repeat(5))
  expect says(tab) == "The whole band is playing a waltz. Rush it, or change your step!"
  wait(1500ms)
  expect says(tab) == "You stopped! The band is stumbling…"
  wait(2s)
  expect says(tab) == "And that's the dance. Stomp to start another."

  played = Speaker.notes.size
  wait(10s)
  expect Speaker.notes.size == played
  tread(tab, "fj".repeat(13))
  expect says(tab) == "The whole band is playing a polka. Rush it, or change your step!"
}

test "stomping during a stumble rescues the dance, with the whole band" {
  tab = open_page()
  tread(tab, "fjj".repeat(9) + "...")
  expect says(tab) == "You stopped! The band is stumbling…"
  tread(tab, "fjj".repeat(2))
  expect says(tab) == "The whole band is playing a waltz. Rush it, or change your step!"
}

test "the bass that's heard keeps the player's time" {
  tread(open_tab("/"), "fjj".repeat(8), period: 300ms)
  downbeats = Speaker.notes.filter(note => note.voice == :bass and note.loudness == 1.0)
  expect downbeats.size == 6
  for i in 1..6 {
    expect (downbeats[i].time - downbeats[i - 1].time).is_near(900.0, 1.0)
  }
}

test "a beat that an early stomp brings forward doesn't wait for the next timer" {
  tab = open_page()
  tread(tab, "fjj".repeat(4) + "fj")
  tread(tab, "j", period: 305ms)
  played = Speaker.notes.size
  tab.press("f")
  expect Speaker.notes.size > played and Speaker.notes[played].time.is_near(5938.0, 1.0)
}

// What the bass plays at each time: O for an "oom", which is one loud note, and p for a "pah",
// which is two soft ones. A dance's last "oom" is its closing chord's.
fn bass_line(notes: [Note]) -> Map<Int, Text> {
  var loudness_at = Map<Int, List<F64>>()
  for note in notes.filter(it => it.voice == :bass) {
    loudness_at.get_or_insert(note.time.round().to_int_clamped(), []).push(note.loudness)
  }

  var line = Map<Int, Text>()
  for time, levels in loudness_at {
    line[time] = if levels == [1.0] { "O" } else if levels == [0.35, 0.35] { "p" } else { "?" }
  }

  line
}

test "a listener hears every beat of every bar, once and on the player's stomp" {
  (keys, bar) = each(("fj", "Op"), ("fjj", "Opp"), ("fjjfjfj", "OppOpOp"))
  tab = open_page()
  tread(tab, keys.repeat(42 / keys.size))
  wait(10s)

  heard = bass_line(Speaker.notes)
  expect heard.values().join("") == bar.repeat(heard.size / bar.size) + "O"
  expect heard.keys().filter(time => 5600 <= time < 16_800)
    == List.filled_by(28, i => 5600 + 400 * i)
}

test "a listener hears whole bars even when the player loses the beat" {
  tab = open_page()
  tread(tab, "fj".repeat(5) + "f", period: 800ms)
  for i, gap in [300ms, 1s, 1100ms, 500ms, 1100ms, 200ms, 15s] {
    tread(tab, "jfjjfjf"[i..i + 1], period: gap)
  }

  heard = bass_line(Speaker.notes)
  expect heard.values().join("") == "Op".repeat(heard.size / 2) + "O"
}

// One beat is dropped, so the band waits from 22.0 to 24.8 seconds. This stops at 22.8.
fn slip_in_seven(tab: BrowserTab) {
  lower_frame_rate(tab)
  tread(tab, "fjjfjfj".repeat(6) + "fjjfjf" + "fjjfjfj" + "fj")
}

fn held_chords() -> List<(F64, F64)> {
  Speaker.held.map(chord => (chord.from.round(), chord.until.round()))
}

test "the band holds one chord for a dancer's downbeat, and the page says so" {
  set_time_limit(120s)
  tab = open_tab("/")
  slip_in_seven(tab)
  tread(tab, "j")
  tab.key_down("f")
  expect Speaker.stomps.size == 59 and Speaker.holding?.tones.size == 6
  tab.key_up("f")
  wait(300ms)
  expect says(tab) == "They're holding it for your downbeat…"
  wait(100ms)
  tread(tab, "jfj" + "f")
  expect says(tab) == "The whole band is playing a kalamatianos. Rush it, or change your step!"
  expect held_chords() == [(22_200.0, 24_800.0)] and Speaker.holding is none
}

test "a dance that stops during a held chord stumbles, ends once and is bottled" {
  set_time_limit(120s)
  tab = open_tab("/")
  slip_in_seven(tab)
  wait(2s)
  expect says(tab) == "You stopped! The band is stumbling…"
  wait(10s)
  expect held_chords() == [(22_200.0, 24_800.0)] and Speaker.holding is none
  expect bass_line(Speaker.notes).values().join("") == "OppOpOp".repeat(7) + "O"
  expect tab.texts(css(".label p"))[0] == "7 bars in seven"
  expect tab.count(css(".shelf button")) == 1
}

test "someone who gives up, flails or hops on one foot is told what to try" {
  set_time_limit(120s)
  tab = open_tab("/")
  for i in 0..14 {
    tread(tab, if i * i % 5 < 2 { "f" } else { "j" }, period: 150ms + 110ms * (i * i * i % 11))
  }

  expect says(tab) == "That's hard to dance to. Try about two stomps a second."
  wait(4s)
  expect says(tab) == "Nobody caught that one. Give them a dozen steady stomps."
  tread(tab, "f".repeat(20))
  expect says(tab) == "They have your tempo. Use both feet to show them the meter."
}

test "someone who limps on one foot isn't told to use both" {
  tab = open_page()
  (keys, dance) = each(("f..f.f.", "kalamatianos"), ("j.j", "waltz"))
  tread(tab, keys.repeat(63 / keys.size), period: 200ms)
  expect says(tab) == "The whole band is playing a {dance}. Rush it, or change your step!"
}

test "the page fits a phone either way up, and the pads don't move as the caption changes" {
  set_time_limit(120s)
  tab = open_tab("/")
  (width, height) = each((340, 640), (844, 390))
  tab.resize(width, height)
  lower_frame_rate(tab)
  pad = tab.bounding_box("Light foot")
  expect pad.y + pad.height <= F64(height)
  tread(tab, "fj".repeat(13))
  expect tab.bounding_box("Light foot") == pad
  expect not tab.overflows_horizontally(css("html"))
}

test "two thumbs at once both sound, and a touch that's interrupted does no harm" {
  tab = open_tab("/")
  tab.finger_down("Heavy foot", 30.0, 30.0)
  tab.finger_down("Light foot", 30.0, 30.0, finger: 2)
  expect Speaker.stomps == [:heavy, :light]
  tab.cancel_touch()
  tab.tap("Light foot")
  expect Speaker.stomps == [:heavy, :light, :light]
}

test "a band that's left in a hidden tab finishes by itself" {
  tab = open_tab("/")
  tread(tab, "fj".repeat(8))
  tab.hide()
  wait(1m)
  played = Speaker.notes.size
  tab.show()
  wait(1s)
  expect Speaker.notes.size == played and tab.count(css(".neighbor.playing")) == 0
  expect says(tab) == "And that's the dance. Stomp to start another."
}
