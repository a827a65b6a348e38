#!/usr/bin/env node
// Listens to bows and their replays. Times are in milliseconds from the first stomp.
import assert from "node:assert/strict"
import { test } from "node:test"
import { assertSame, danceAndSend, openAndUncork } from "./support/bottles.mjs"
import { random, slipInSeven, stomps, wildDance } from "./support/dances.mjs"
import { audible, openPage, silent } from "./support/page.mjs"

const site = await openPage()

const bravo = "Bravo! Stomp to start another."
const timesFrom = (from, score) =>
  [...new Set(score.notes.map(([, time]) => time))].filter(time => time >= from)

const waltz = stomps("fjj".repeat(13) + "f")

// The band holds a chord after its beat at 22.0 seconds. This stops at 22.8.
const slip = slipInSeven(1) + "fjj"

test("in a hold, the chord is heard within 100 ms, and then all dies away", async () => {
  const steps = async keys => {
    const start = studio.now()
    studio.recordOnly(start + 22_000, Infinity)
    await studio.tread(keys, 400)
    await studio.press("b")
    await studio.wait(4000)
    const spans = [[23_100, 23_200], [23_200, 23_300], [26_000, 27_000]]
    return studio.peaks(spans.map(span => span.map(time => start + time)))
  }
  const [held, struck, later] = await site.record(27, steps, slip)
  const heard = `the peaks are ${[held, struck, later]}`
  assert.ok(held > audible && struck > 2 * held && struck < 1 && later < silent, heard)
})

test("a bow comes through a link, in a bar or in a hold", async () => {
  for (const [dance, chord] of [
    [[...waltz, ["b", 15_700], ["j", 15_900], ["j", 16_150]], 16_800],
    [[...stomps(slip), ["b", 23_100]], 23_120],
  ]) {
    const { danced, link } = await danceAndSend(site, dance)
    assert.deepEqual(timesFrom(chord, danced), [chord])
    assertSame(await openAndUncork(site, link, 30_000), danced)
    assert.ok(await site.shows("A gift! Uncork it to hear the dance."))
    await site.evaluate(() => studio.clickWithoutPointer(".close"))
    assert.ok(await site.shows(bravo))
  }
})

// The page hears of the last one after its second is up.
test("stamps come through a link, up to the last moment", async () => {
  const stamps = [["f", 16_800], ["j", 17_200], ["f", 17_790]]
  const dance = [...waltz, ["b", 15_700], ...stamps.with(2, [...stamps[2], 40])]
  const { danced, link } = await danceAndSend(site, dance)
  const replay = await openAndUncork(site, link, 30_000)
  assertSame(replay, { stomps: [...waltz, ...stamps], notes: danced.notes })
})

test("a bottle that's waiting for stamps isn't lost by leaving the page", async () => {
  const polka = stomps("fj".repeat(6) + "f")
  const dance = [...polka, ["b", 4900], ["f", 5600]]
  await site.run(dance => cellar.dance(dance, 100), dance)
  const replay = await site.run(async () => {
    await cellar.takeDown(0)
    return cellar.score(await cellar.uncork(10_000))
  })
  assert.deepEqual(replay.stomps, [...polka, ["f", 5600]])
})

// The page hears of each bow up to 15 ms late.
test("a bow in a wild dance is the same again, whenever the timers run", async () => {
  const steps = async (dance, seed) => {
    studio.delayTimers(50, seed)
    const danced = await cellar.dance(dance)
    studio.delayTimers(50, seed + 1000)
    return [danced, await cellar.uncork(dance.at(-1)[1] + 15_000)].map(cellar.score)
  }
  for (const [seed, period] of [120, 130, 170, 250, 300, 400, 500, 900].entries()) {
    const next = random(seed + 1)
    const dance = wildDance("fjjfjfj".repeat(3), { period, count: 25 + 3 * seed, next })
    dance.push(["b", dance.at(-1)[1] + period * next(), 15 * next()])
    const [danced, replay] = await site.run(steps, dance, seed + 1)
    assertSame(replay, danced)
    assert.ok(await site.shows(bravo))
  }
})

test("a bow that a frozen page hears of late still counts from when it was pressed", async () => {
  const [score, label] = await site.run(async dance => {
    const sounds = await cellar.dance(dance, 50)
    studio.freeze(1100)
    sounds.push(...(await studio.press("b", "KeyB", 1050)), ...(await studio.wait(5000)))
    return [cellar.score(sounds), cellar.label()]
  }, waltz)
  // The fiddle's note at 16.6 seconds is just recent enough to be sounded on waking.
  assert.deepEqual(timesFrom(15_900, score), [16_750, 16_800])
  assert.match(label, /11 bars in three/)
})

test("a replay that sleeps through its bow still ends on that chord", async () => {
  const replay = await site.run(async dance => {
    await cellar.dance(dance)
    const sounds = await cellar.playUntil(1000)
    studio.freeze(15_600)
    return cellar.score([...sounds, ...(await studio.wait(5000))])
  }, [...waltz, ["b", 15_700]])
  assert.deepEqual(timesFrom(16_700, replay), [16_800])
  assert.ok(await site.shows(bravo))
})

test("a stomp as a replay wakes after its bow only sounds, if it's in time to stamp", async () => {
  const steps = async (dance, time) => {
    await cellar.dance(dance)
    const saved = cellar.saved()
    await cellar.playUntil(1000)
    studio.freeze(time - 1000)
    const sounds = await studio.press("f")
    const isNewDance = cellar.shows("The neighbors are listening.")
    await studio.wait(10_000)
    return [sounds.length > 0, isNewDance, `${cellar.saved()}` === `${saved}`]
  }
  for (const time of [15_700, 17_700, 17_900]) {
    const outcome = await site.run(steps, [...waltz, ["b", 15_700]], time)
    assert.deepEqual(outcome, [true, time > 17_800, true])
  }
})

test("B works on a Russian or a Dvorak keyboard", async () => {
  for (const key of [["и", "KeyB"], ["b", "KeyN"]]) {
    await site.run(async (dance, key) => {
      await cellar.dance(dance, 100)
      await studio.press(...key)
    }, waltz.slice(0, 11), key)
    assert.ok(await site.shows("Last bar…"))
  }
})
