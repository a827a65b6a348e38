// What's shown while a bottle is uncorked.
import ../clock
import ../replay
import ../rules/wine { Wine }

pub view Playing(wine: Wine) {
  (gone, whole) = (replay.time_gone, replay.whole_time)

  <section class="playing-bottle light" aria-label="Uncorked">
    <h2>{wine.name()}</h2>
    <p role="timer">"{minutes_and_seconds(gone)} / {minutes_and_seconds(whole)}"</p>
    <div class="poured" style.scale="{gone / max(whole, 1.0)} 1"></div>
    // A button that was disabled while it had the focus would swallow the feet's keys.
    <button
      class="primary"
      id="stop"
      aria-disabled={replay.is_stopped}
      on.click={replay.stop(clock.now())}
    >
      "Stop"
    </button>
  </section>
}

fn minutes_and_seconds(ms: F64) -> Text {
  seconds = (ms / 1000.0).floor().to_int_clamped()
  "{seconds / 60}:{(seconds % 60).zero_pad(2)}"
}

expect minutes_and_seconds(59_999.0) == "0:59"
expect minutes_and_seconds(1_205_000.0) == "20:05"
