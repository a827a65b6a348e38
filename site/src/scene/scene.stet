// The picture of the vat, and of everyone in and around it.
import ../rules/lineup { Neighbor }
import ../vat
import ./motion { Pose, player_pose, splash, treader_pose }
import ./tub
import ./villagers

pub view Scene() {
  live stomp_count = vat.dance.stomp_count

  <svg
    class="scene"
    viewBox="50 0 920 560"
    preserveAspectRatio="xMidYMax meet"
    role="img"
    aria-label="A treader in a vat of grapes, with {vat.players} of her 3 neighbors"
  >
    <tub.Back/>
    for neighbor in Neighbor.all { <Player neighbor={neighbor}/> }
    <g class="treader" transform="translate(478 400) scale(1.12)">
      <villagers.Treader pose={treader_pose(vat.trail, vat.now)}/>
    </g>
    <tub.Front stomp_count={@stomp_count}/>
    <Splashes/>
  </svg>
}

// The style sheet has each neighbor's two places, and the leap from one to the other.
view Player(neighbor: Neighbor) {
  live is_playing = neighbor.is_among(vat.players)
  live pose = if @is_playing { player_pose(vat.trail, vat.now, Int(neighbor)) } else { Pose {} }

  <g class="neighbor {neighbor.name}" class.playing={@is_playing}>
    <g>
      match neighbor {
        :bassist => <villagers.Bassist pose={@pose}/>
        :drummer => <villagers.Drummer pose={@pose}/>
        :fiddler => <villagers.Fiddler pose={@pose}/>
      }
    </g>
  </g>
}

view Splashes() {
  <g class="splashes" transform="translate(478 398)" fill="#b0307f">
    for i, drop in vat.trail.stomps.flat_map(stomp => splash(stomp, vat.now)) key i {
      <circle cx={drop.x} cy={drop.y} r={drop.radius}/>
    }
  </g>
}
