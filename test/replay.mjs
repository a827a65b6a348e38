#!/usr/bin/env node
// Listens to replays on a page that's busy or frozen. Times are in milliseconds from the first
// stomp.
import assert from "node:assert/strict"
import { test } from "node:test"
import { assertSame } from "./support/bottles.mjs"
import { random, slipInSeven, stomps, wildDance } from "./support/dances.mjs"
import { audible, openPage } from "./support/page.mjs"

const site = await openPage()

const waltz = stomps("fjj".repeat(14))

// Returns the dance, and then a replay of it for each lateness of the timers.
function danceAndUncork(stomps, seed, latenesses) {
  const steps = async (stomps, seed, latenesses) => {
    studio.delayTimers(50, seed)
    const scores = [cellar.score(await cellar.dance(stomps))]
    for (const lateness of latenesses) {
      studio.delayTimers(lateness, seed + 1000)
      scores.push(cellar.score(await cellar.uncork(stomps.at(-1)[1] + 30_000)))
    }
    return scores
  }
  return site.run(steps, stomps, seed, latenesses)
}

test("an uneven dance that changes meter is the same again, whenever the timers run", async () => {
  for (let seed = 1; seed <= 3; seed++) {
    const dance = stomps("fj".repeat(14) + "fjj".repeat(12), { wobble: 40, seed })
    const [danced, ...replays] = await danceAndUncork(dance, seed, [0, 50])
    assert.equal(danced.stomps.length, 64)
    assert.match(await site.evaluate(() => cellar.label()), /in two, \d+ bars in three/)
    for (const replay of replays) assertSame(replay, danced)
  }
})

// Flailing has the ear move beats, and makes holds of every length.
test("so is a dance that loses the beat, at any tempo", async () => {
  for (const [seed, period] of [120, 125, 130, 140, 170, 250, 400, 900].entries()) {
    const dance = wildDance("fj".repeat(10), { period, count: 70, next: random(seed + 1) })
    const [danced, replay] = await danceAndUncork(dance, seed + 1, [50])
    assertSame(replay, danced)
  }
})

// The band holds from 2.46 to 2.52 seconds. It looks 80 ms ahead, so the timers at 2.36 and 2.45
// seconds see either side of that.
test("a hold that's shorter than the gap between two timers isn't missed", async () => {
  const steps = async dance => {
    const sounds = await cellar.dance(dance, 80)
    studio.freeze(90)
    sounds.push(...(await studio.wait(5000)))
    return [sounds, await cellar.uncork(10_000)].map(cellar.score)
  }
  const dance = stomps("fj".repeat(5) + "fjj" + "fj".repeat(3) + "f", { period: 120 })
  const [danced, replay] = await site.run(steps, dance)
  assert.ok(replay.notes.some(([, time]) => time === 2460))
  assertSame(replay, danced)
})

test("keys that the page heard of late are replayed when they were pressed", async () => {
  const next = random(1)
  const made = stomps("fj".repeat(14) + "fjj".repeat(12), { wobble: 60 })
  const dance = made.map(([key, time], i) => [key, time, i && 15 * next()])
  const [danced, replay] = await danceAndUncork(dance, 1, [50])
  assertSame(replay, { stomps: made, notes: danced.notes })
})

test("a replay keeps its time on an audio clock that moves in steps", async () => {
  const [danced, replay] = await site.run(async dance => {
    const danced = await cellar.dance(dance)
    studio.stepAudioClock(10.7)
    return [danced, await cellar.uncork(30_000)].map(cellar.score)
  }, waltz)
  assertSame(replay, danced)
  const errors = replay.stomps.map(([, time], i) => time - 400 * i)
  assert.ok(Math.max(...errors) - Math.min(...errors) <= 5, `they're off by ${errors}`)
})

// Returns the dance, and its replay with a freeze in it.
function freezeDuringReplay(dance, from, to) {
  const steps = async (dance, from, to) => {
    const danced = await cellar.dance(dance)
    const sounds = await cellar.playUntil(from)
    studio.freeze(to - from)
    return [danced, [...sounds, ...(await studio.wait(30_000))]].map(cellar.score)
  }
  return site.run(steps, dance, from, to)
}

// What's due within 80 ms has been asked for, and what's under 150 ms late is sounded on waking.
function sleptThrough(score, from, to) {
  const askedUntil = from + 80
  const awake = part =>
    part
      .filter(([, time]) => time <= askedUntil || time >= to - 150)
      .map(([name, time]) => [name, time > askedUntil ? Math.max(time, to) : time])
  return { stomps: awake(score.stomps), notes: awake(score.notes) }
}

test("a replay skips what a freeze slept through, and goes on from the right place", async () => {
  const [danced, replay] = await freezeDuringReplay(waltz, 10_300, 13_100)
  assertSame(replay, sleptThrough(danced, 10_300, 13_100))
})

test("the waltz still closes at 19.4 seconds after a freeze from 10.1 to 13.1", async () => {
  const [danced, replay] = await freezeDuringReplay(waltz, 10_100, 13_100)
  assert.deepEqual(replay.stomps, sleptThrough(danced, 10_100, 13_100).stomps)
  const afterward = score => score.notes.filter(([, time]) => time >= 13_100)
  assert.deepEqual(afterward(replay), afterward(danced))
  assert.ok(replay.notes.some(([, time]) => time === 19_400))
})

test("a hold that was slept through isn't sounded on waking", async () => {
  const slip = stomps(slipInSeven(4))
  const [danced, replay] = await freezeDuringReplay(slip, 15_500, 27_100)
  assertSame(replay, sleptThrough(danced, 15_500, 27_100))
})

test("a stomp as the page wakes takes over from the right place", async () => {
  const label = await site.run(async dance => {
    await cellar.dance(dance)
    await cellar.playUntil(1000)
    studio.freeze(35_000)
    await studio.tread("fjj".repeat(3), 400)
    await studio.wait(5000)
    return cellar.label()
  }, stomps("fjj".repeat(40)))
  assert.match(label, /32 bars in three/)
})

test("a bottle's first stomp is heard on a new visit, and one called off isn't", async () => {
  await site.run(dance => cellar.dance(dance), waltz)
  const [first, calledOff] = await site.run(async () => {
    await cellar.takeDown(0)
    const start = studio.now() + cellar.leadIn
    await cellar.playUntil(1170)
    await cellar.click("Stop")
    return studio.peaks([0, 1200].map(time => [start + time, start + time + 15]))
  })
  assert.ok(first > 0.3 && calledOff < audible, `the peaks are ${first} and ${calledOff}`)
})
