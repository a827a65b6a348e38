import ../support/dancer { delayed, ear_after, flailing, stomps }

// The number of beats in a bar, and in a minute.
fn verdict(heard: [Stomp]) -> (Int, Int) {
  leader = ear_after(heard).leader() else return (0, 0)
  (leader.meter().beats, leader.tempo())
}

expect verdict([]) == (0, 0)
expect verdict(stomps("H")) == (0, 0)
expect verdict(stomps("HlHl", period: 5000.0)) == (0, 0)

test "the accents give the meter" {
  (marks, beats) = each(
    ("Hl", 2),
    ("lH", 2),
    ("Hlll", 2),
    ("HHll", 2),
    ("Hll", 3),
    ("llH", 3),
    ("HHl", 3),
    ("Hlllll", 3),
    ("Hll Hl Hl", 7),
    ("Hl Hl Hll", 7),
    ("Hllllll", 7),
  )
  (period, tempo) = each((1000.0, 60), (400.0, 150), (150.0, 400))
  expect verdict(stomps(marks.repeat(6), period: period)) == (beats, tempo)
}

test "so does the timing, where the accents alone would mislead" {
  expect verdict(stomps("H.l".repeat(6), period: 200.0)) == (3, 300)
  expect verdict(stomps("H.ll".repeat(6), period: 250.0)) == (2, 240)
  expect verdict(stomps("Hll.".repeat(6), period: 250.0)) == (2, 240)
  expect verdict(stomps("Hl.".repeat(6), period: 250.0)) == (3, 240)
  expect verdict(stomps("H. l. l..".repeat(6), period: 200.0)) == (7, 300)
  expect verdict(stomps("H.. l. l.".repeat(6), period: 200.0)) == (7, 300)
}

test "an unsteady dancer is understood" {
  (marks, beats) = each(("Hl", 2), ("Hll", 3), ("HllHlHl", 7))
  for seed in 0..20 {
    heard = stomps(marks.repeat(42 / beats), wobble: 20.0, seed: seed)
    (found, tempo) = verdict(heard)
    expect found == beats and 140 <= tempo <= 160
    expect ear_after(heard).confidence() >= 60
  }
}

test "one slip changes neither the meter nor the tempo" {
  slip = each("H.l", ".ll", "H..", "HHl", "lll")
  expect verdict(stomps("Hll".repeat(5) + slip + "Hl")) == (3, 150)
}

test "a stomp between two beats is passed over" {
  stray = Stomp { time: 4600.0, foot: :heavy }
  expect verdict(stomps("Hll".repeat(4)) + [stray] + delayed(stomps("Hl"), 4800.0)) == (3, 150)
}

test "a jump with both feet counts once" {
  heard = stomps("HlHlH")
  expect ear_after(heard + [Stomp { time: 1620.0, foot: :light }]) == ear_after(heard)
}

test "stomps that are 70 ms apart count as two, and any closer as one" {
  (gap, last_heard) = each((69.0, 1600.0), (70.0, 1670.0))
  ear = ear_after(stomps("HlHlH") + [Stomp { time: 1600.0 + gap, foot: :light }])
  expect ear.last_stomp?.time == last_heard
}

test "the third missed step is a stop, but not within 0.9 seconds" {
  (period, patience) = each((150.0, 900.0), (400.0, 1400.0), (1000.0, 3500.0))
  ear = ear_after(stomps("Hl".repeat(10), period: period))
  expect not ear.has_stopped_by(19.0 * period + patience - 1.0)
  expect ear.has_stopped_by(19.0 * period + patience + 1.0)
}

test "the tempo reaches 40 and 500 beats a minute, and no rush or drag takes a guess beyond" {
  expect verdict(stomps("Hll".repeat(8), period: 1500.0)) == (3, 40)
  expect verdict(stomps("Hll".repeat(8), period: 120.0)) == (3, 500)

  (period, rush) = each((160.0, 0.99), (1200.0, 1.01))
  var ear = Ear()
  for stomp in stomps("Hll".repeat(20), period: period, rush: rush) {
    ear.hear(stomp)
    expect ear.guesses.size <= 48 and ear.guesses.all(guess => 40 <= guess.tempo() <= 500)
  }
}

test "a sudden new tempo is found" {
  (period, tempo) = each((200.0, 300), (300.0, 200), (600.0, 100), (800.0, 75))
  heard = stomps("Hl".repeat(6)) + delayed(stomps("Hl".repeat(8), period: period), 4800.0)
  expect verdict(heard) == (2, tempo)
}

test "confidence grows with each good stomp, and the shares add up to 1" {
  var ear = ear_after(stomps("Hl"))
  for stomp in stomps("Hl".repeat(8))[2..] {
    before = ear.confidence()
    ear.hear(stomp)
    expect ear.confidence() > before
    expect Meter.all.sum(meter => ear.share(meter)).is_near(1.0, 0.000001)
  }
}

test "one foot alone gives a tempo, but only half convinces" {
  heard = stomps(each("H", "l").repeat(40))
  expect verdict(heard) == (2, 150)
  expect 50 <= ear_after(heard).confidence() <= 60
}

test "flailing earns little confidence" {
  for seed in 0..20 { expect ear_after(flailing(40, seed)).confidence() < 40 }
}
