import ./tape { Bow, Tape, Tread, even_tape, with_bow }

fn bottle_of(tape: Tape, layers: [Layer] = [Layer { meter: :three, bars: 13 }]) -> Wine {
  Wine { layers, first_tempo: 150, last_tempo: 151, music: tape.pack() }
}

fn link_to(wine: Wine) -> Text { encode(wine) else panic("it has its music") }

test "a link gives back its bottle, but not whether it was kept" (
  first: Layer,
  later: List<Layer>,
  first_tempo: u16,
  last_tempo: u16,
  is_kept: Bool,
) {
  wine = Wine { ..bottle_of(even_tape(5), layers: [first] + later), first_tempo, last_tempo }
  expect decode(link_to(Wine { ..wine, is_kept })) == wine
}

test "a bottle of 3,000 stomps can be sent, and one with no music can't" {
  wine = bottle_of(each(even_tape(3000), with_bow(even_tape(3000), 3000)))
  expect decode(link_to(wine)) == wine
  expect encode(Wine { ..wine, music: none }) is none
}

// Links that have been sent have to go on opening.
expect decode("zruZkAGWAZcBASiwCQMAAMAMAMAMAA") == bottle_of(even_tape(3))

test "a link that's cut short anywhere, or has any character changed, is refused" {
  tape = even_tape(each(3, 4, 5))
  text = link_to(bottle_of(each(tape, with_bow(tape, 2))))
  for at in 0..text.size {
    expect decode(text[..at]) is none
    for code in 32..127 {
      changed = "{text[..at]}{Char(u8(code))}{text[at + 1..]}"
      expect changed == text or decode(changed) is none
    }
  }
}

test "a link that's made by hand is refused, or holds a bottle that can be uncorked" (
  at: u8,
  damage: List<u8>,
) {
  body = unsealed(link_to(bottle_of(even_tape(5)))) else panic("it was just sealed")
  place = Int(at) % body.size
  if decode(sealed(concat([body[..place], damage, body[place + 1..]]))) is some(wine) {
    expect wine.tape() is not none and not wine.recipe().is_empty()
  }
}

test "a link with no layers, too many, or too many stomps is refused" {
  layer = Layer { meter: :two, bars: 2 }
  expect decode(link_to(bottle_of(even_tape(5), layers: List.filled(each(0, 3001), layer)))) is none
  expect decode(link_to(bottle_of(even_tape(3001)))) is none
}

// This is worse than any real dance. As many gaps as will fit are long enough to take a third
// byte, every stomp was heard seconds late, and the meter changes every third stomp.
test "300 stomps in three minutes take under 2,000 characters" {
  treads = List.filled_by(300, i => {
    time = 2048 * min(i, 87)
    Tread { foot: :light, time, committed: time + 16_000 }
  })

  layers = List.filled(100, Layer { meter: :seven, bars: 2 })
  bow = Bow { after: 300, time: 180_000, committed: 200_000 }
  expect link_to(bottle_of(Tape { treads, length: 200_000, bow }, layers: layers)).size < 2000
}
