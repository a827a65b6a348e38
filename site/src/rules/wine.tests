import ./band { strike_up }
import ../support/dancer { ear_after, stomps }
import ./tape { even_tape }

fn wine(meters: [Meter], first_tempo: u16, last_tempo: u16) -> Wine {
  bars = meters.map(meter => Bar { meter, beats: [], leaders: [] })
  Wine { layers: layers(bars), first_tempo, last_tempo }
}

expect wine([:two], 100, 89).name() == "Drowsy Polka Rosé"
expect wine([:three], 100, 124).name() == "Mellow Waltz Noir"
expect wine([:seven], 100, 125).name() == "Runaway Seven-Step Verde"
expect wine([:two, :three, :two], 140, 140).name() == "Lively Village Blend"
expect wine([:seven, :three, :two], 220, 220).name() == "Sparkling Grand Cuvée"

test "a meter that comes back gets a new layer, and is added up on the label" {
  blend = wine([:two, :two, :seven, :two], 120, 130)
  expect blend.layers.map(layer => layer.beats()) == [4, 7, 2]
  expect blend.recipe() == "3 bars in two, 1 bar in seven"
  expect blend.pace() == "From 120 to 130 beats a minute"
}

test "a bottle holds 3,000 stomps, and a longer dance gets only its label" {
  ear = ear_after(stomps("Hl".repeat(6)))
  band = strike_up(ear, 5000.0) else panic("the bassist is sure by now")
  (full, spilled) = (bottle(band, even_tape(3000)), bottle(band, even_tape(3001)))
  expect full.tape() == even_tape(3000)
  expect spilled == Wine { ..full, music: none }
}
