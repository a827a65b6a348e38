#!/usr/bin/env node
// Kills the browser, and looks at the cellar when it's opened again.
import assert from "node:assert/strict"
import { test } from "node:test"
import { setTimeout as sleep } from "node:timers/promises"
import { openCellar, stomps } from "./support/bottles.mjs"

async function visit(t) {
  const site = await openCellar()
  t.after(() => site.close())
  await site.run(() => {})
  return site
}

const shelf = site => site.evaluate(() => cellar.shelf())
const finish = (site, dance) => site.evaluate(dance => cellar.dance(dance, 8000), dance)

const switchKeep = (site, place) =>
  site.evaluate(async place => {
    await cellar.takeDown(place)
    await cellar.click("Keep")
  }, place)

// The page has a clock of its own, but the disk goes by the real one.
async function crashAndExpect(site, bottles) {
  assert.deepEqual(await shelf(site), bottles)
  await Promise.all([site.evaluate(() => studio.wait(2000)), sleep(2000)])
  await site.crash()
  await site.run(() => {})
  const deadline = Date.now() + 2000
  while (Date.now() < deadline && `${await shelf(site)}` !== `${bottles}`) await sleep(50)
  assert.deepEqual(await shelf(site), bottles)
}

test("three bottles and a mark outlast a crash, and so does turning Keep off", async t => {
  const site = await visit(t)
  const steps = ["fj".repeat(10), "fjj".repeat(7), "fjjfjfj".repeat(4)]
  for (const keys of steps) await finish(site, stomps(keys))
  await switchKeep(site, 0)
  const older = ["Lively Waltz Noir", "Lively Polka Rosé"]
  await crashAndExpect(site, ["Lively Seven-Step Verde, kept", ...older])

  for (const [place, keys] of steps.toReversed().entries()) {
    const replay = await site.evaluate(async place => {
      studio.recordOnly(Infinity, Infinity)
      await cellar.takeDown(place)
      return cellar.score(await cellar.uncork(20_000))
    }, place)
    assert.deepEqual(replay.stomps, stomps(keys))
  }

  await switchKeep(site, 0)
  await crashAndExpect(site, ["Lively Seven-Step Verde", ...older])
})
