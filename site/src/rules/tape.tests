// A tape of even stomps on the heavy foot.
pub fn even_tape(count: Int, gap: Int = 400) -> Tape {
  treads = List.filled_by(count, i => Tread { foot: :heavy, time: gap * i, committed: gap * i })
  Tape { treads, length: u32(gap * count) }
}

pub fn with_bow(tape: Tape, after: Int) -> Tape {
  Tape { ..tape, bow: Bow { after, time: 400 * after, committed: 400 * after + 70 } }
}

test "a tape unpacks as it was packed, even if its stomps were heard out of order" (
  first: Foot,
  later: List<(Foot, i16, u16, Bool)>,
  length: u32,
  bowed: (u8, i32, u16)?,
) {
  var treads: List<Tread> = [Tread { foot: first, time: 0, committed: 0 }], time = 0
  for (foot, gap, ahead, is_silent) in later {
    time += gap
    treads.push(Tread { foot, time, committed: time + ahead, is_silent })
  }

  bow = bowed.map(((after, at, ahead)) => {
    Bow { after: 1 + Int(after) % treads.size, time: at, committed: Int(at) + ahead }
  })

  tape = Tape { treads, length, bow }
  expect unpack(tape.pack()) == tape
}

test "a tape has from 1 to 3,000 stomps" {
  for count in [1, 3000] { expect unpack(even_tape(count).pack()) == even_tape(count) }
  for count in [0, 3001] { expect unpack(even_tape(count).pack()) is none }
}

test "a tape with bytes missing or to spare is refused" {
  bytes = even_tape(5).pack()
  expect unpack(bytes[..each(0..bytes.size)]) is none
  expect unpack(bytes + [0]) is none
}

test "a bow that's cut short, has bytes to spare or follows no stomp of the tape is refused" {
  (plain, bowed) = (even_tape(5).pack(), with_bow(even_tape(5), 5).pack())
  for size in plain.size + 1..bowed.size { expect unpack(bowed[..size]) is none }
  expect unpack(bowed + [0]) is none
  for after in [0, 6] {
    expect unpack(concat([plain, [u8(after)], bowed[plain.size + 1..]])) is none
  }
}

test "a damaged tape is refused, or is a tape" (at: u8, damage: List<u8>) {
  var bytes = each(even_tape(5), with_bow(even_tape(5), 3)).pack()
  place = Int(at) % bytes.size
  bytes = concat([bytes[..place], damage, bytes[place + 1..]])
  if unpack(bytes) is some(tape) { expect unpack(tape.pack()) == tape }
}
