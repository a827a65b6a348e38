// What the band is thinking: its guesses at each meter, and how sure it is.
import ../lesson
import ../replay
import ../rules/guess { Guess }
import ../rules/lineup { Neighbor }
import ../rules/meter { Meter }
import ../rules/score { Score }
import ../rules/step { usual_step }
import ../vat

live score: Score? = if vat.is_dancing { vat.dance.band?.score } else { none }

pub view Guesses() {
  <section class="guesses">
    <h2>"What the band hears"</h2>
    <p class="hint">"Each grape is a guess at your tempo. The bigger, the likelier."</p>
    for meter in Meter.all { <MeterCard meter={meter}/> }
    <Confidence/>
  </section>
}

view MeterCard(meter: Meter) {
  live tempos: List<Guess> = if vat.is_dancing { vat.dance.ear.tempos(meter) } else { [] }
  live is_playing = @score?.meter() == meter

  <article class="meter meter-{meter.name}" class.chosen={@is_playing}>
    <header>
      <h3>"In {meter.name}"</h3>
      <span class="standing">
        if @is_playing {
          "playing"
        } else if @score is some(score) and score.rival() == meter {
          "has led {score.bars_led_by(meter)} of 2 bars"
        } else {
          {meter.dance}
        }
      </span>
      if not @tempos.is_empty() {
        <strong class="share">"{(100.0 * vat.dance.ear.share(meter)).to_fixed(0)}%"</strong>
      }
    </header>
    <Vine tempos={@tempos}/>
    <footer><Keys meter={meter}/><ShowMe meter={meter}/></footer>
  </article>
}

view Vine(tempos: [Guess]) {
  <svg
    viewBox="0 0 280 42"
    role="img"
    aria-label={
      if tempos.first() is some(best) {
        "Likeliest at {best.tempo()} beats a minute"
      } else {
        "No guesses"
      }
    }
  >
    <path
      d="M2 5q17-4 35 0t35 0t35 0t35 0t35 0t35 0t35 0t31 0"
      fill="none"
      stroke="#7f9152"
      stroke-width="2"
    />
    for tempo in [60, 90, 120, 180, 240, 360] {
      <path d="M{along_vine(tempo)} 5q-9 7 0 17q9-10 0-17" fill="#566a3c"/>
      <text x={along_vine(tempo)} y="40">"{tempo}"</text>
    }
    for i, guess in tempos key i {
      radius = 2.0 + 9.0 * guess.weight.pow(0.2)
      <g class="grape" transform="translate({along_vine(guess.tempo())} {7.0 + radius})">
        <circle r={radius}/>
        <circle cx={-0.3 * radius} cy={-0.35 * radius} r={0.25 * radius} fill="#ffffff90"/>
      </g>
    }
  </svg>
}

// Each doubling of the tempo takes the same length of vine.
fn along_vine(tempo: Int) -> F64 { (12.0 + 70.0 * (F64(tempo) / 40.0).log2()).round() }

view Keys(meter: Meter) {
  <span class="keys">
    for beat in 0..meter.beats {
      foot = usual_step(meter).foot(beat) else continue
      <kbd class="foot-{foot.name}">
        if foot == :heavy { "F" } else { "J" }
      </kbd>
    }
  </span>
}

view ShowMe(meter: Meter) {
  live is_showing = lesson.meter == meter

  <button
    class="plain show-me"
    class.showing={@is_showing}
    aria-label={if @is_showing { "Stop showing {meter.name}" } else { "Show me {meter.name}" }}
    disabled={replay.is_before_chord}
    // It may have the focus when the player bows, and mustn't swallow the feet's keys.
    aria-disabled={vat.is_last_bar}
    on.click={if @is_showing { lesson.stop() } else { lesson.show(meter) }}
  >
    if @is_showing { "Stop" } else { "Show me" }
  </button>
}

view Confidence() {
  <div class="confidence">
    <header><h3>"Confidence"</h3><strong>"{vat.confidence}%"</strong></header>
    <div class="gauge">
      <div class="level" style.width="{vat.confidence}%"></div>
      for neighbor in Neighbor.all {
        <span
          class.joined={neighbor.is_among(vat.players)}
          style.right="{100 - neighbor.joins_at}%"
        >
          {neighbor.instrument}
        </span>
      }
    </div>
  </div>
}
