// The line that tells the player what the band is doing, and what to try next.
import ../rules/band { Band }
import ../rules/dance { Dance }
import ../rules/ear { Ear }
import ../rules/lineup { Neighbor }

pub fn caption(dance: Dance, can_take_over: Bool, is_gift_up: Bool) -> Text {
  if can_take_over { return "Uncorked. Stomp to take over." }

  // Between dances, any other line would ask for a stomp, and that puts the gift away.
  if is_gift_up and not dance.is_going_on() { return "A gift! Uncork it to hear the dance." }
  match dance.band {
    some(band) if dance.is_over and band.has_bowed() => "Bravo! Stomp to start another."
    some(_) if dance.is_over => "And that's the dance. Stomp to start another."
    some(band) => while_playing(band, dance.ear)
    none if dance.stomp_count == 0 => "Stomp a steady beat: heavy, light, heavy, light…"
    none if dance.is_over => "Nobody caught that one. Give them a dozen steady stomps."
    none if dance.stomp_count > 12 and dance.ear.confidence() < Neighbor.bassist.joins_at =>
      "That's hard to dance to. Try about two stomps a second."
    none => "The neighbors are listening. Keep it steady…"
  }
}

fn while_playing(band: Band, ear: Ear) -> Text {
  (meter, players) = (band.score.meter(), band.latest.players)
  if band.has_bowed() { return "Last bar…" }
  if band.held_from is not none { return "They're holding it for your downbeat…" }
  if band.latest.stumble > 0 { return "You stopped! The band is stumbling…" }
  if band.score.rival() is some(rival) {
    return "Is that in {rival.name}? Keep it up, and the band will follow."
  }

  if ear.leader() is some(leader) and not leader.step.has_accents() {
    return "They have your tempo. Use both feet to show them the meter."
  }

  if players == 3 {
    return "The whole band is playing a {meter.dance}. Rush it, or change your step!"
  }

  (newest, next) = (Neighbor.all[players - 1], Neighbor.all[players])
  "{newest.title} is in with the {newest.instrument}. Keep going to win over {next.title}."
}
