#!/usr/bin/env node
// Listens to the chord that the band holds between bars. Times are in milliseconds from the first
// stomp.
import assert from "node:assert/strict"
import { test } from "node:test"
import { slipInSeven } from "./support/dances.mjs"
import { audible, firstStomp, openPage, silent } from "./support/page.mjs"

const site = await openPage()

// Splits a stretch of time into tenths of a second, on the page's clock.
function tenths(from, to) {
  const starts = Array.from({ length: (to - from) / 100 }, (_, i) => firstStomp + from + 100 * i)
  return starts.map(start => [start, start + 100])
}

// Dances, and returns the level of the band alone in each tenth of a second from `from` to `to`.
// Only what it starts from `from` until `cutoff` is recorded, so no later beat can hide the chord.
function listen({ from, cutoff, to }, dance, ...args) {
  const steps = `async (start, end, spans, args) => {
    studio.recordOnly(start, end)
    await (${dance})(...args)
    return studio.levels(spans)
  }`
  const window = [firstStomp + from, firstStomp + cutoff]
  return site.record(Math.ceil(to / 1000), steps, ...window, tenths(from, to), args)
}

const peaksOf = levels => levels.map(level => level.peak)
const shown = levels => `the peaks are ${peaksOf(levels).map(peak => peak.toFixed(3))}`
const assertAudible = levels => assert.ok(Math.min(...peaksOf(levels)) > audible, shown(levels))
const assertSilent = levels => assert.ok(Math.max(...peaksOf(levels)) < silent, shown(levels))

// Each has the keys, the length of a beat, and the beats on either side of the wait.
const waits = {
  "the whole band in seven": [slipInSeven(2), 400, 22_000, 24_800],
  "the whole band in three": ["fjj".repeat(14) + "fj" + "fjj".repeat(4), 400, 20_000, 21_200],
  "the bass alone, for one beat": ["fj".repeat(5) + "fjj" + "fj".repeat(5), 400, 7600, 8400],
  "the quickest bass": ["fjjfjfj".repeat(2) + "fjjfjf" + "fjjfjfj".repeat(3), 120, 3240, 4080],
  "a slow bass and tambourine": ["fjj".repeat(4) + "fj" + "fjj".repeat(4), 1000, 20_000, 23_000],
}

for (const [name, [keys, period, from, downbeat]] of Object.entries(waits)) {
  test(`${name}: the chord has no gap and no pulse, and dies at the downbeat`, async () => {
    const dance = (keys, period) => studio.tread(keys, period)
    const stretch = { from, cutoff: downbeat, to: downbeat + 1000 }
    const levels = await listen(stretch, dance, keys, period)
    const waiting = levels.slice(0, Math.floor((downbeat - from) / 100))
    assertAudible(waiting)
    assert.ok(levels[Math.ceil((downbeat + 400 - from) / 100)].peak < audible / 2, shown(levels))
    assertSilent(levels.slice(-2))

    // The last beat has rung out after 0.6 seconds, and then the level stays within 3 dB.
    const powers = waiting.slice(6).map(level => level.rms)
    assert.ok(Math.max(...powers) < 1.41 * Math.min(...powers), `the powers are ${powers}`)
  })
}

// This is the slip in seven as far as its stomp at 22.4 seconds, and 0.4 seconds more.
const intoTheWait = slipInSeven(1) + "fj"

test("if the dancer stops, the chord is held until the stumble begins", async () => {
  const dance = async keys => {
    await studio.tread(keys, 400)
    await studio.wait(4000)
  }
  const levels = await listen({ from: 22_000, cutoff: 24_800, to: 26_000 }, dance, intoTheWait)
  assertAudible(levels.slice(0, 28))
  assertSilent(levels.slice(-4))
})

test("a page that freezes at 23 seconds is silent by 26, and stays so", async () => {
  const dance = async keys => {
    await studio.tread(keys, 400)
    await studio.wait(200)
    studio.freeze(60_000)
    await studio.wait(3000)
  }
  const levels = await listen({ from: 22_000, cutoff: 86_000, to: 86_000 }, dance, intoTheWait)
  assertAudible(levels.slice(0, 10))
  assertSilent(levels.slice(40))
})

test("the chord comes back if the page thaws during the wait", async () => {
  const dance = async keys => {
    await studio.tread(keys, 400)
    studio.freeze(1200)
    await studio.wait(2000)
  }
  const levels = await listen({ from: 22_000, cutoff: 24_800, to: 26_000 }, dance, intoTheWait)
  assertAudible(levels.slice(22, 28))
  assertSilent(levels.slice(-4))
})

// The recording goes by the audio clock, so it has no gap while that's stopped.
test("a chord that ended while the audio clock was stopped doesn't ring on after it", async () => {
  const dance = async keys => {
    await studio.tread(keys, 400)
    await studio.wait(200)
    studio.interruptAudio()
    await studio.wait(10_000)
    studio.restoreAudio()
  }
  const levels = await listen({ from: 22_000, cutoff: 35_000, to: 35_000 }, dance, intoTheWait)
  assertAudible(levels.slice(100, 110))
  assert.ok(levels[114].peak < audible, shown(levels))
  assertSilent(levels.slice(120))
})
