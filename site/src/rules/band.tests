import ../support/dancer { delayed, ear_after, stomps }
import ./step { Stomp }

// The band plays one bar of seven, which ends with a beat at 13.6 seconds.
fn at_a_bar_line() -> Band {
  heard = stomps("HllHlHl".repeat(5))
  var band = strike_up(ear_after(heard[..28]), 11_200.0) else panic("the bassist is sure by now")
  for count in 29..35 { _ = band.play_next(ear_after(heard[..count]), 13_601.0) }
  expect band.score.is_at_bar_line() and band.latest.time.round() == 13_600.0
  band
}

// A stray stomp comes as the wait runs out, and the ear's next beat is at 16.7 seconds.
test "no seventh beat goes by, even if the ear changes its mind at the end of a wait" {
  var band = at_a_bar_line()
  stray = Stomp { time: 16_450.0, foot: :heavy }
  ear = ear_after(delayed(stomps("HllHlHl".repeat(5)), 2700.0) + [stray])
  expect band.play_next(ear, 16_601.0) is some(:beat(Beat { place: 0, .. }))
}
