// The last few seconds roll by, with the player's stomps above the band's beats, bar lines and
// held chords.
import ../picture
import ../rules/trail { memory_ms }
import ../vat

pub view Ribbon() {
  live tempo: Int? = if vat.is_dancing { vat.dance.ear.leader()?.tempo() } else { none }

  <div class="ribbon">
    <div class="lanes" aria-hidden="true"><span>"You"</span><span>"Band"</span></div>
    <div class="window">
      <svg role="img" aria-label="Your stomps, above the band's beats">
        <line class="rule" x2="100%" y1="16" y2="16"/>
        for i, hold in picture.trail.holds key i {
          <line
            class="hold meter-{hold.meter.name}"
            x1="{across(hold.from)}%"
            x2="{across(hold.to)}%"
            y1="46"
            y2="46"
          />
        }
        for i, beat in picture.trail.beats key i {
          <g class="meter-{beat.meter.name}" class.downbeat={beat.place == 0}>
            if beat.place == 0 {
              <line x1="{across(beat.time)}%" x2="{across(beat.time)}%" y2="35"/>
            }
            <text x="{across(beat.time)}%" y="51" rotate="{9 * beat.stumble}">
              "{beat.place + 1}"
            </text>
          </g>
        }
        for i, stomp in picture.trail.stomps key i {
          radius = if stomp.foot == :heavy { 8 } else { 5 }
          <circle class="foot-{stomp.foot.name}" cx="{across(stomp.time)}%" cy="16" r={radius}/>
        }
      </svg>
    </div>
    <p class="tempo">
      <strong>
        if @tempo is some(tempo) { "{tempo}" } else { "–" }
      </strong>
      <span class="hint">"a minute"</span>
    </p>
  </div>
}

// How far across the ribbon a moment is, as a percentage.
fn across(time: F64) -> F64 { 97.0 - 100.0 * (picture.now - time) / memory_ms }
