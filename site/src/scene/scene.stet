// The picture of the vat, and of everyone in and around it.
import ../picture
import ../rules/lineup { Neighbor }
import ../rules/meter { is_accented }
import ../vat
import ./motion { Pose, player_pose, splash, treader_pose }
import ./tub
import ./village { Lanterns, Village }
import ./villagers

pub view Scene() {
  live stomp_count = vat.dance.stomp_count

  <svg
    class="scene"
    viewBox="55 0 940 560"
    preserveAspectRatio="xMidYMax meet"
    role="img"
    aria-label="A treader in a vat of grapes, with {vat.players} of her 3 neighbors"
  >
    <Village players={vat.players}/>
    <Lanterns confidence={vat.confidence}/>
    <RisingNotes/>
    <tub.Back/>
    for neighbor in Neighbor.all { <Player neighbor={neighbor}/> }
    <g class="treader" transform="translate(478 400) scale(1.12)">
      <villagers.Treader pose={treader_pose(picture.trail, picture.now)}/>
    </g>
    <tub.Front stomp_count={@stomp_count}/>
    <Splashes/>
  </svg>
}

// The style sheet has each neighbor's two places, and the leap from one to the other.
view Player(neighbor: Neighbor) {
  live is_playing = neighbor.is_among(vat.players)
  live pose = if @is_playing {
    player_pose(picture.trail, picture.now, Int(neighbor))
  } else {
    Pose {}
  }

  <g class="neighbor {neighbor.name}" class.playing={@is_playing}>
    <g>
      match neighbor {
        :bassist => <villagers.Bassist pose={@pose}/>
        :drummer => <villagers.Drummer pose={@pose}/>
        :fiddler => <villagers.Fiddler pose={@pose}/>
      }
    </g>
  </g>
}

view Splashes() {
  <g class="splashes" transform="translate(478 398)" fill="#b0307f">
    for i, drop in picture.trail.stomps.flat_map(stomp => splash(stomp, picture.now)) key i {
      <circle cx={drop.x} cy={drop.y} r={drop.radius}/>
    }
  </g>
}

const rise_ms = 1600.0

// A note floats up from each instrument on every accent, and keels over if the band is stumbling.
view RisingNotes() {
  <g class="notes" fill="#ffe9a8">
    for beat in picture.trail.beats key beat.time.bits() {
      risen = (picture.now - beat.time) / rise_ms
      if not (0.0 <= risen < 1.0 and is_accented(beat.meter, beat.place)) { continue }
      for seat in 0..beat.players {
        (x, y, drift) = [(270.0, 270.0, -120.0), (650.0, 140.0, 50.0), (785.0, 225.0, 110.0)][seat]
        tilt = 14.0 * (9.0 * risen).sin() + 120.0 * F64(beat.stumble) * risen
        <path
          d="M2-26q2 7 9 9q5 4 1 11q0-8-7-9v17a7 6 0 1 1-3-5z"
          transform="translate({x + drift * risen} {y - 110.0 * risen}) rotate({tilt})"
          opacity={1.0 - risen * risen}
        />
      }
    }
  </g>
}
