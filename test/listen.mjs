#!/usr/bin/env node
// Listens to stomps and the band in the built page. A page test can't hear the real instruments,
// freeze the page or change its keyboard.
import assert from "node:assert/strict"
import { test } from "node:test"
import { audible, firstStomp, openPage } from "./support/page.mjs"

const site = await openPage()

// At this tempo the band plays nothing between its beats.
const period = 250

const beatsFrom = (first, end) =>
  Array.from({ length: end - first }, (_, i) => firstStomp + (first + i) * period)
const timesOf = sounds => [...new Set(sounds.map(sound => sound.time))].sort((a, b) => a - b)

// The limiter looks 6 ms ahead, and a stomp takes 3 ms to swell.
test("each stomp can be heard within 15 ms, even a visit's first", async () => {
  const peaks = await site.run(async () => {
    const spans = []
    for (const key of "jfj") {
      spans.push([studio.now(), studio.now() + 15])
      await studio.press(key)
      await studio.wait(3500)
    }
    return studio.peaks(spans)
  })
  assert.ok(Math.min(...peaks) > audible, `the peaks are ${peaks}`)
})

const mean = numbers => numbers.reduce((sum, number) => sum + number) / numbers.length

// The others were never quieter than this.
for (const [key, usualPeak] of [["j", 0.43], ["f", 0.54]]) {
  test(`a visit's first ${key} is as loud and as prompt as the others`, async () => {
    const [firsts, others] = [[], []]
    for (let visit = 1; visit <= 10; visit++) {
      const steps = async (key, visit) => {
        studio.seed(visit)
        const spans = [[studio.now(), studio.now() + 15]]
        for (let i = 0; i < 4; i++) {
          spans.push([studio.now(), studio.now() + 400])
          await studio.press(key)
          await studio.wait(1700)
        }
        return studio.peaks(spans)
      }
      const [onset, first, ...later] = await site.run(steps, key, visit)
      assert.ok(onset > audible, `it reaches ${onset} in 15 ms`)
      firsts.push(first)
      others.push(...later)
    }
    const [first, other] = [mean(firsts), mean(others)]
    assert.ok(first >= 0.75 * other && other >= usualPeak, `they peak at ${first} and ${other}`)
  })
}

for (const keys of ["j", "f", "fj"]) {
  test(`a first ${keys} is neither fainter nor louder, whenever the clock started`, async () => {
    for (const headStart of [0, 20, 2000]) {
      const [firsts, others] = [[], []]
      for (let visit = 1; visit <= 5; visit++) {
        const steps = async (keys, headStart, visit) => {
          studio.seed(visit)
          if (headStart > 0) await studio.startAudio()
          await studio.wait(headStart)
          const spans = []
          for (let i = 0; i < 3; i++) {
            spans.push([studio.now(), studio.now() + 150])
            for (const key of keys) await studio.press(key)
            await studio.wait(1700)
          }
          return studio.levels(spans)
        }
        const [first, ...later] = await site.run(steps, keys, headStart, visit)
        assert.ok(first.peak < 1, `it clips, at ${first.peak}`)
        firsts.push(first)
        others.push(...later)
      }
      for (const measure of ["peak", "rms"]) {
        const [first, other] = [firsts, others].map(all => mean(all.map(level => level[measure])))
        const ratio = first / other
        assert.ok(3 / 4 <= ratio && ratio <= 4 / 3, `${measure} ratio ${ratio} at ${headStart} ms`)
      }
    }
  })
}

test("a stomp starts at once, wherever it falls among the band's notes", async () => {
  const delays = await site.run(async period => {
    await studio.tread("fj".repeat(12), period)
    const found = []
    for (const gap of [0, 0, 3, 60, 137, 400, 1100, 1900]) {
      await studio.wait(gap)
      const sounds = await studio.press("j")
      found.push(Math.min(...sounds.map(sound => sound.time)) - studio.now())
    }
    return found
  }, period)
  assert.deepEqual(delays, Array(8).fill(0))
})

for (const keys of ["fj", "fjj", "fjjfjfj"]) {
  test(`in ${keys.length}, the band sounds on each beat and nowhere else`, async () => {
    const sounds = await site.run(
      (keys, period) => studio.tread(keys, period),
      keys.repeat(42 / keys.length),
      period,
    )
    const entrance = (timesOf(sounds)[0] - firstStomp) / period
    assert.ok(entrance <= 14 && entrance % keys.length === 0, `it came in on beat ${entrance}`)
    assert.deepEqual(timesOf(sounds), beatsFrom(entrance, 43))
  })
}

test("each beat of a bar in seven can be heard in the recording", async () => {
  const spans = beatsFrom(14, 21).flatMap(beat => [[beat - 30, beat], [beat, beat + 30]])
  const peaks = await site.run(
    async (period, spans) => {
      await studio.tread("fjjfjfj".repeat(3), period)
      return studio.peaks(spans)
    },
    period,
    spans,
  )
  for (let place = 0; place < 7; place++) {
    const [before, on] = peaks.slice(2 * place)
    assert.ok(on > before + audible, `beat ${place + 1} goes from ${before} to ${on}`)
  }
})

// The last stomp is on beat 23, and the freeze begins on beat 24.
async function soundsAfterFreeze(ms) {
  const steps = async (period, ms) => {
    await studio.tread("fj".repeat(12), period)
    studio.freeze(ms)
    return studio.wait(20)
  }
  return timesOf(await site.run(steps, period, ms))
}

test("after a short freeze, the band skips the two beats that it missed", async () => {
  // It's stumbling by then, so the three neighbors come in one after another.
  const beat = firstStomp + 27 * period
  assert.deepEqual(await soundsAfterFreeze(700), [beat, beat + 16, beat + 32])
})

test("after a long freeze, the dance ends in silence", async () => {
  assert.deepEqual(await soundsAfterFreeze(60_000), [])
})

test("a lesson gives up after a freeze, and doesn't make up its stomps", async () => {
  const [before, afterward] = await site.run(async () => {
    await studio.clickWithoutPointer(".meter-two button")
    const sounds = await studio.wait(1000)
    studio.freeze(3000)
    return [sounds, await studio.wait(3000)]
  })
  assert.notDeepEqual(before, [])
  assert.deepEqual(afterward, [])
})

test("the band's notes don't pile up while the audio clock is stopped", async () => {
  const [before, afterward] = await site.run(async period => {
    const sounds = await studio.tread("fj".repeat(12), period)
    studio.interruptAudio()
    return [sounds, await studio.wait(5000)]
  }, period)
  assert.notDeepEqual(before, [])
  assert.deepEqual(afterward, [])
})

for (const stomper of ["keys", "pads", "lesson"]) {
  test(`the ${stomper} can leave only one stomp a foot waiting on a stopped clock`, async () => {
    const [jump, waiting, afterward] = await site.run(async stomper => {
      const press = async keys => {
        const sounds = []
        for (const key of keys) sounds.push(...(await studio.press(key)))
        return sounds
      }
      const jump = await press("fj")
      await studio.wait(500)
      studio.interruptAudio()

      const waiting = []
      if (stomper === "lesson") waiting.push(await studio.clickWithoutPointer(".meter-two button"))
      for (let i = 0; i < 24; i++) {
        const pad = `.pad:nth-child(${1 + (i % 2)})`
        if (stomper === "keys") waiting.push(await studio.press("fj"[i % 2]))
        if (stomper === "pads") waiting.push(await studio.clickWithoutPointer(pad))
        waiting.push(await studio.wait(300))
      }

      studio.restoreAudio()
      return [jump.length, waiting.flat().length, (await press("fjfj")).length]
    }, stomper)
    assert.equal(waiting, jump)
    assert.equal(afterward, 2 * jump)
  })
}

test("a Russian keyboard and a screen reader each stomp once, on the right foot", async () => {
  const stomps = await site.run(async () => [
    await studio.press("f"),
    await studio.press("j"),
    await studio.press("а", "KeyF"),
    await studio.press("о", "KeyJ"),
    await studio.clickWithoutPointer("[aria-label='Heavy foot']"),
    await studio.clickWithoutPointer("[aria-label='Light foot']"),
  ])
  const heard = stomps.map(sounds => ({ thud: sounds[0].pitch, parts: sounds.length }))
  const [heavy, light] = heard
  assert.ok(heavy.thud < light.thud)
  assert.deepEqual(heard, [heavy, light, heavy, light, heavy, light])
})
