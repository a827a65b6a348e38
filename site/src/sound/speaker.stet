// All sound leaves through this port, so a test can listen in.
import browser
import ../music/arrangement { Note, Tone }
import ../rules/step { Foot, Stomp }
import ./synth { Drone, Synth }

pub port Speaker {
  tune_up()

  // Asks to be heard. A browser only agrees once the player has done something.
  wake()

  // Whether there's nothing more to wait for after `wake`.
  is_awake() -> Bool

  // A stomp has no time, since it can only sound now.
  stomp(foot: Foot)

  // A bottle's stomps are known ahead, and keep their times as notes do.
  stomp_at(stomp: Stomp)

  // Calls off each of those that's due after this time.
  take_back(after: F64)

  play(notes: [Note])

  // Begins a chord, unless one is being held already. Either way, it dies away at `until` if
  // nobody calls again.
  hold(chord: [Tone], from: F64, until: F64)

  // Has any chord that's being held die away at this time.
  let_go(time: F64)
}

var audio: (AudioContext, Synth)? = none

// When each foot's sound was last started, on the audio clock.
var last_starts = Map<Foot, F64>()

// The bottle's stomps that may not have begun yet, by when they're due.
var coming = List<(F64, Synth)>()

// How far the page's clock is ahead of the audio clock, in milliseconds.
var page_lead: F64? = none

var held: Drone? = none

pub data WebSpeaker {}

pub WebSpeaker is Speaker {
  fn tune_up(self) { build_audio() }

  fn wake(self) { wake_audio() }

  fn is_awake(self) -> Bool {
    (context, _) = current_audio() else return true
    is_running(context)
  }

  fn stomp(self, foot: Foot) {
    // Wherever there's Web Audio, the foot's sound starts at the audio clock's present time.
    // It's only left out if that clock is stopped, and the same sound is waiting for it already.
    claim if current_audio returned none
        or (last is_running returned false and was_started_at returned true) {
      Synth.stomp never called
    } else {
      Synth.stomp.calls.size == 1
    }

    claim before Synth.stomp(_, sounded, at) {
      sounded == foot and last audio_time returned present and identical(at, present)
    }

    // A clock that was woken any sooner would run past the start of the sound while it was built.
    claim before Synth.stomp(_, _, _) { resume never called }

    (context, synth) = current_audio() else return
    (audio_now, is_stopped) = (audio_time(context), not is_running(context))

    // A visit's first stomp has to wait for the clock, but a pile of them would sound as a bang.
    if not (is_stopped and was_started_at(foot, audio_now)) {
      synth.stomp(foot, audio_now)
      note_start(foot, audio_now)
    }

    if is_stopped { resume(context) }
  }

  fn stomp_at(self, stomp: Stomp) {
    // While the audio clock runs, it's started once, for the time at which it's due.
    claim current_audio returned none or is_running returned false or Synth.stomp.calls.size == 1
    claim before Synth.stomp(_, foot, at) {
      foot == stomp.foot
        and last audio_time returned audio_now
        and last page_time returned now
        and identical(at, start_time(stomp.time, now, audio_now))
    }

    (context, synth) = current_audio() else return
    if not is_running(context) { return }
    (audio_now, branch) = (audio_time(context), synth.branch())
    now = page_time(audio_now)
    branch.stomp(stomp.foot, start_time(stomp.time, now, audio_now))
    note_coming(stomp.time, branch)
  }

  fn take_back(self, after: F64) { call_off(after) }

  fn play(self, notes: [Note]) {
    // While the audio clock runs, each note is started once, for the time at which it's due.
    claim current_audio returned none
      or is_running returned false
      or Synth.play.calls.size == notes.size
    claim before Synth.play(_, note, at) {
      identical(notes.get(Synth.play.calls.size), some(note))
        and last audio_time returned audio_now
        and last page_time returned now
        and identical(at, start_time(note.time, now, audio_now))
    }

    (context, synth) = current_audio() else return

    // While the audio clock is stopped, notes would pile up, and then all sound together.
    if not is_running(context) { return }
    audio_now = audio_time(context)
    now = page_time(audio_now)
    for note in notes { synth.play(note, start_time(note.time, now, audio_now)) }
  }

  fn hold(self, chord: [Tone], from: F64, until: F64) { hold_chord(chord, from, until) }

  fn let_go(self, time: F64) { let_chord_go(time) }
}

fn note_coming(due: F64, branch: Synth) {
  now = window.performance.now()
  @coming.retain(stomp => stomp.0 > now)
  @coming.push((due, branch))
}

fn call_off(after: F64) {
  for (due, branch) in @coming {
    if due > after { branch.cut_off() }
  }

  @coming.clear()
}

fn hold_chord(chord: [Tone], from: F64, until: F64) {
  (context, synth) = current_audio() else return
  if not is_running(context) { return }
  audio_now = audio_time(context)
  now = page_time(audio_now)
  end = start_time(until, now, audio_now)
  if edit @held is some(drone) and drone.end > audio_now { return drone.move_end(end) }
  @held = synth.hold(chord, start_time(from, now, audio_now), end)
}

// This is done on a stopped clock too, or the chord would ring on when that starts again.
fn let_chord_go(time: F64) {
  (context, _) = current_audio() else return
  var drone = @held.take() else return
  audio_now = audio_time(context)
  end = start_time(time, page_time(audio_now), audio_now)
  if end < drone.end { drone.move_end(end) }
}

// Turns a time on the page's clock, in milliseconds, into one on the audio clock, in seconds.
fn start_time(due: F64, now: F64, audio_now: F64) -> F64 {
  // A note waits until it's due, to within a microsecond, and one that's late doesn't wait at all.
  // These limits are over a hundred days.
  claim if 0.0 <= due <= 1e10 and 0.0 <= now <= 1e10 and 0.0 <= audio_now <= 1e7 {
    heard_at = now + 1000.0 * (result - audio_now)
    (heard_at - max(due, now)).abs() <= 0.001
  }

  audio_now + max(due - now, 0.0) / 1000.0
}

fn audio_time(context: AudioContext) -> F64 { context.current_time }

fn is_running(context: AudioContext) -> Bool { context.state == :running }

// The page's time when the audio clock has this reading. That clock moves in steps of about 10 ms,
// so going by one reading would start each sound up to that much early or late.
fn page_time(audio_now: F64) -> F64 {
  lead = steadied(@page_lead, window.performance.now() - 1000.0 * audio_now)
  @page_lead = lead
  1000.0 * audio_now + lead
}

// A reading that's further off than one step means that the audio clock has been stopped.
fn steadied(usual: F64?, reading: F64) -> F64 {
  lead = usual else return reading
  if (reading - lead).abs() > 15.0 { reading } else { lead + 0.01 * (reading - lead) }
}

fn current_audio() -> (AudioContext, Synth)? { @audio }

fn was_started_at(foot: Foot, time: F64) -> Bool { @last_starts.get(foot) == time }

fn note_start(foot: Foot, time: F64) { @last_starts[foot] = time }

fn build_audio() {
  if @audio is none and window.supports("AudioContext") {
    context = AudioContext(latency_hint: :interactive)
    @audio = (context, Synth(context))
  }
}

fn wake_audio() {
  if @audio is some((context, _)) and not is_running(context) { resume(context) }
}

// A request that the browser isn't ready to grant stays open, so it mustn't block the next one.
action resume(context: AudioContext) {
  restart if running

  await context.resume() catch _ {}
}
