// The two feet and the bow, as keys and as pads to press.
import ../lesson
import ../picture
import ../replay
import ../rules/step { Foot }
import ../sound/speaker { Speaker }
import ../stomping
import ../vat

live can_bow = replay.uncorked is none and vat.dance.can_bow()

fn stomp(foot: Foot, time: F64) {
  stomping.stomp(foot, time, :player)
  lesson.stop()
}

fn bow(time: F64) {
  if not @can_bow { return }
  stomping.bow(time)
  lesson.stop()
}

// What a key says comes before where it is.
spec fn stomps(event: KeyEvent, foot: Foot) -> Bool {
  if event.ctrl or event.meta or event.alt or event.repeat { return false }
  key = event.key.lower_ascii()
  if key == "f" or key == "arrowleft" { return foot == :heavy }
  if key == "j" or key == "arrowright" { return foot == :light }
  if key == "b" { return false }
  event.code == if foot == :heavy { "KeyF" } else { "KeyJ" }
}

pub fn press_key(event: KeyEvent) {
  // A foot's key sounds that foot once, and no other key sounds at all.
  claim Speaker.stomp.calls.size
    == if stomps(event, :heavy) or stomps(event, :light) { 1 } else { 0 }
  claim before Speaker.stomp(foot) { stomps(event, foot) }

  if event.ctrl or event.meta or event.alt { return }
  key = event.key.lower_ascii()
  if foot_for(key, event.code) is some(foot) {
    event.prevent_default()
    if not event.repeat { stomp(foot, event.time_stamp) }
  } else if key == "b" or event.code == "KeyB" {
    event.prevent_default()
    if not event.repeat { bow(event.time_stamp) }
  }
}

// The key's position is for keyboards that have no F or J.
table foot_for(key: Str, position: Str) -> Foot? {
  "f" or "arrowleft"  | _      => :heavy
  "j" or "arrowright" | _      => :light
  "b"                 | _      => none
  _                   | "KeyF" => :heavy
  _                   | "KeyJ" => :light
  _                   | _      => none
}

pub view Pads() {
  <div class="pads">
    <Pad foot={:heavy} label="Heavy foot" letter="F"/>
    <Pad foot={:light} label="Light foot" letter="J"/>
    <BowButton/>
  </div>
}

// A touch makes no click while another finger is on a pad, so this too acts as it goes down. If it
// were disabled while it had the focus, it would swallow the feet's keys.
view BowButton() {
  <button
    class="plain bow"
    aria-label="Take a bow"
    aria-keyshortcuts="B"
    aria-disabled={not @can_bow}
    on.pointerdown={if event.button == 0 { bow(event.time_stamp) }}
    on.click={bow(event.time_stamp)}
  >
    <kbd>"B"</kbd>
    "Take a bow"
  </button>
}

// A pad sounds as it goes down. A click comes too late, and only counts if no pointer made it, as
// when it's from a screen reader.
view Pad(foot: Foot, label: Str, letter: Str) {
  live is_down =
    picture.trail.stomps.any(stomp => stomp.foot == foot and picture.now - stomp.time < 100.0)

  <button
    class="plain pad foot-{foot.name}"
    class.down={@is_down}
    aria-label={label}
    aria-keyshortcuts={letter}
    on.pointerdown={if event.button == 0 { stomp(foot, event.time_stamp) }}
    // A phone allows no sound until the first finger has lifted.
    on.pointerup={Speaker.wake()}
    on.click={if event.click_count == 0 { stomp(foot, event.time_stamp) }}
    on.keydown={
      if event.key != " " and event.key != "Enter" { return }
      event.prevent_default()
      if not event.repeat { stomp(foot, event.time_stamp) }
    }
    on.keyup={if event.key == " " { event.prevent_default() }}
  >
    <kbd>{letter}</kbd>
    {label}
  </button>
}
