// A finished dance is bottled, and named for how it went.
import json { Json }
import ./band { Band }
import ./guess { tempo_of }
import ./meter { Meter }
import ./score { Bar }
import ./tape { Tape, most_stomps, unpack }

// A run of bars in one meter.
pub data Layer { meter: Meter, bars: u32 } where bars > 0

pub data Wine {
  layers: List<Layer>,
  first_tempo: u16,
  last_tempo: u16,
  // The dance's tape, which is packed so that a full cellar is quick to save.
  music: List<u8>? = none,
  is_kept: Bool = false,
}

pub Layer is Json
pub Wine is Json

pub fn bottle(band: Band, tape: Tape) -> Wine {
  claim (result.music is none) == (tape.treads.size > 3000)

  Wine {
    layers: layers(band.score.bars),
    first_tempo: u16(tempo_of(band.first.period)),
    last_tempo: u16(tempo_of(band.latest.period)),
    music: if tape.treads.size <= most_stomps { tape.pack() } else { none },
  }
}

fn layers(bars: [Bar]) -> List<Layer> {
  var found = List<Layer>()
  for bar in bars {
    if found.last()?.meter == bar.meter {
      found[found.size - 1].bars += 1
    } else {
      found.push(Layer { meter: bar.meter, bars: 1 })
    }
  }

  found
}

pub fn Layer.beats(self) -> Int { Int(@bars) * @meter.beats }

pub fn Wine.is_same(self, other: Wine) -> Bool {
  claim result == (Wine { ..self, is_kept: other.is_kept } == other)

  (@first_tempo, @last_tempo) == (other.first_tempo, other.last_tempo)
    and @layers == other.layers
    and @music == other.music
}

pub fn Wine.tape(self) -> Tape? { unpack(try @music) }

pub fn Wine.name(self) -> Text { "{@character()} {@variety()}" }

fn Wine.character(self) -> Str {
  if 4 * Int(@last_tempo) >= 5 * Int(@first_tempo) { return "Runaway" }
  match @last_tempo {
    0..=89 => "Drowsy"
    90..=139 => "Mellow"
    140..=219 => "Lively"
    else => "Sparkling"
  }
}

fn Wine.variety(self) -> Str {
  match Meter.all.filter(meter => @layers.any(layer => layer.meter == meter)) {
    [:two] => "Polka Rosé"
    [:three] => "Waltz Noir"
    [:seven] => "Seven-Step Verde"
    [_, _] => "Village Blend"
    else => "Grand Cuvée"
  }
}

pub fn Wine.recipe(self) -> Text {
  var parts = List<Text>()
  for meter in Meter.all {
    bars = @layers.sum(layer => if layer.meter == meter { Int(layer.bars) } else { 0 })
    if bars > 0 {
      parts.push("{bars.with_noun("bar", "bars")} in {meter.name}")
    }
  }

  parts.join(", ")
}

pub fn Wine.pace(self) -> Text {
  if @first_tempo == @last_tempo { return "{@last_tempo} beats a minute" }
  "From {@first_tempo} to {@last_tempo} beats a minute"
}
