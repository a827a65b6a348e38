// All sound leaves through this port, so a test can listen in.
import browser
import ../music/arrangement { Note }
import ../rules/step { Foot }
import ./synth { Synth }

pub port Speaker {
  tune_up()

  // Asks to be heard. A browser only agrees once the player has done something.
  wake()

  // A stomp has no time, since it can only sound now.
  stomp(foot: Foot)
  play(notes: [Note])
}

var audio: (AudioContext, Synth)? = none

pub data WebSpeaker {}

pub WebSpeaker is Speaker {
  fn tune_up(self) { build_audio() }

  fn wake(self) { wake_audio() }

  fn stomp(self, foot: Foot) {
    wake_audio()
    (context, synth) = current_audio() else return
    synth.stomp(foot, context.current_time)
  }

  fn play(self, notes: [Note]) {
    (context, synth) = current_audio() else return

    // While the audio clock is stopped, notes would pile up, and then all sound together.
    if context.state != :running { return }
    (audio_now, now) = (context.current_time, window.performance.now())
    for note in notes {
      synth.play(note, audio_now + max(note.time - now, 0.0) / 1000.0)
    }
  }
}

fn current_audio() -> (AudioContext, Synth)? { @audio }

fn build_audio() {
  if @audio is none and window.supports("AudioContext") {
    context = AudioContext(latency_hint: :interactive)
    @audio = (context, Synth(context))
  }
}

fn wake_audio() {
  if @audio is some((context, _)) and context.state != :running { resume(context) }
}

// A request that the browser isn't ready to grant stays open, so it mustn't block the next one.
action resume(context: AudioContext) {
  restart if running

  await context.resume() catch _ {}
}
