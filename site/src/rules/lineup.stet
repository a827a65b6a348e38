// Who is in the band. The neighbors climb in one at a time, and in this order.
import ./ear { Percent }

pub table Neighbor | title: Str | instrument: Str | joins_at: Int {
  bassist          | "Bruno"    | "bass"          | 40
  drummer          | "Tilda"    | "tambourine"    | 65
  fiddler          | "Fotis"    | "fiddle"        | 80
}

claim Neighbor.bassist.joins_at == 40
  and Neighbor.drummer.joins_at == 65
  and Neighbor.fiddler.joins_at == 80

// How far the confidence has to fall below a neighbor's mark before they climb out again. It's more
// than one slip can cost.
const loyalty = 40

// How many of the neighbors are playing. The bassist starts the band, and stays to the end.
pub type Lineup = Int where 1 <= it <= 3

pub fn Neighbor.is_among(self, players: Int) -> Bool { Int(self) < players }

pub fn next_lineup(players: Lineup, confidence: Percent) -> Lineup {
  claim players - 1 <= result <= players + 1
  claim (result > players) == (players < 3 and confidence >= Neighbor.all[players].joins_at)
  claim (result < players)
    == ((players == 3 and confidence < 40) or (players == 2 and confidence < 25))

  // Nobody leaves a dance that they'd be willing to join.
  claim every neighbor: Neighbor {
    if neighbor.is_among(players) and confidence >= neighbor.joins_at { neighbor.is_among(result) }
  }

  if players < 3 and confidence >= Neighbor.all[players].joins_at { return players + 1 }
  if players > 1 and confidence < Neighbor.all[players - 1].joins_at - loyalty {
    return players - 1
  }

  players
}

expect next_lineup(3, 40) == 3
expect next_lineup(3, 39) == 2
expect next_lineup(2, 24) == 1
