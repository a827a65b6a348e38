// Each dance is known by its tempo.
fn dance(number: Int) -> Wine { Wine { layers: [], first_tempo: 0, last_tempo: u16(number) } }

// A star marks a bottle that's kept.
fn shown(wines: [Wine]) -> Text {
  wines.map(wine => "{wine.last_tempo}{if wine.is_kept { "*" } else { "" }}").join(" ")
}

test "an eleventh bottle pushes out the oldest that isn't kept, and nine can be kept" {
  var wines = List<Wine>()
  for number in 1..=10 { add(edit wines, dance(number)) }
  for number in [1, 3] { keep(edit wines, dance(number), 0) }
  add(edit wines, dance(11))
  expect shown(wines) == "11 10 9 8 7 6 5 4 3* 1*"
  add(edit wines, dance(12))
  expect shown(wines) == "12 11 10 9 8 7 6 5 3* 1*"

  for number in 5..=11 { keep(edit wines, dance(number), 0) }
  for number in [12, 99] {
    expect keep(edit wines, dance(number), 0) fails TooManyKept {}
  }

  keep(edit wines, dance(5), 0)
  add(edit wines, dance(13))
  expect shown(wines) == "13 11* 10* 9* 8* 7* 6* 5* 3* 1*"

  let_go(edit wines, dance(7), 0)
  keep(edit wines, dance(99), 0)
  expect shown(wines) == "99* 13 11* 10* 9* 8* 6* 5* 3* 1*"
}

test "of two bottles with the same label, the one that was picked up is marked" {
  var wines: List<Wine> = [dance(1), dance(1), dance(1)]
  for place in [1, 2] { keep(edit wines, dance(1), place) }
  let_go(edit wines, dance(1), 2)
  expect shown(wines) == "1 1* 1"
}
