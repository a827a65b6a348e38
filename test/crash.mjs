#!/usr/bin/env node
// Kills the browser, and looks at the cellar when it's opened again.
import assert from "node:assert/strict"
import { test } from "node:test"
import { setTimeout as sleep } from "node:timers/promises"
import { forge } from "./support/bottles.mjs"
import { random, stomps } from "./support/dances.mjs"
import { openPage } from "./support/page.mjs"

async function visit(t) {
  const site = await openPage(t)
  await site.run(() => {})
  return site
}

const shelf = site => site.evaluate(() => cellar.shelf())
const finish = (site, dance) => site.evaluate(dance => cellar.dance(dance, 8000), dance)

const switchKeep = (site, place) =>
  site.evaluate(async place => {
    await cellar.takeDown(place)
    await cellar.click("Keep")
  }, place)

// The page has a clock of its own, but the disk goes by the real one.
async function crashAndExpect(site, bottles) {
  assert.deepEqual(await shelf(site), bottles)
  await Promise.all([site.evaluate(() => studio.wait(2000)), sleep(2000)])
  await site.crash()
  await site.run(() => {})
  const deadline = Date.now() + 2000
  while (Date.now() < deadline && `${await shelf(site)}` !== `${bottles}`) await sleep(50)
  assert.deepEqual(await shelf(site), bottles)
}

test("three bottles and a mark outlast a crash, and so does turning Keep off", async t => {
  const site = await visit(t)
  const steps = ["fj".repeat(10), "fjj".repeat(7), "fjjfjfj".repeat(4)]
  for (const keys of steps) await finish(site, stomps(keys))
  await switchKeep(site, 0)
  const older = ["Lively Waltz Noir", "Lively Polka Rosé"]
  await crashAndExpect(site, ["Lively Seven-Step Verde, kept", ...older])

  for (const [place, keys] of steps.toReversed().entries()) {
    const replay = await site.evaluate(async place => {
      studio.recordOnly(Infinity, Infinity)
      await cellar.takeDown(place)
      return cellar.score(await cellar.uncork(20_000))
    }, place)
    assert.deepEqual(replay.stomps, stomps(keys))
  }

  await switchKeep(site, 0)
  await crashAndExpect(site, ["Lively Seven-Step Verde", ...older])
})

test("a bottle that was filled as the page was reloaded outlasts a crash too", async t => {
  const site = await visit(t)
  const dance = [...stomps("fj".repeat(6) + "f"), ["b", 4900], ["f", 5600]]
  await site.evaluate(dance => cellar.dance(dance, 100), dance)
  await site.run(() => {})
  await crashAndExpect(site, ["Lively Polka Rosé"])
  await crashAndExpect(site, ["Lively Polka Rosé"])
})

// All that a player can learn of each bottle.
const contents = site =>
  site.evaluate(async () => {
    const found = []
    for (const [place, name] of cellar.shelf().entries()) {
      await cellar.takeDown(place)
      found.push([name, cellar.label(), cellar.has("Copy link") && (await cellar.copyLink())])
    }
    return found
  })

// Every way to change the cellar. `draw` gives a number below the one that it's passed.
const changes = [
  (site, draw) => finish(site, stomps("fj".repeat(8 + draw(8)))),
  (site, draw) => {
    const dance = stomps("fjj".repeat(4 + draw(4)))
    return finish(site, [...dance, ["b", dance.at(-1)[1] + 100]])
  },
  (site, draw) => switchKeep(site, draw(9)),
  async (site, draw) => {
    const page = await site.evaluate(() => location.href.split("#")[0])
    await site.pasteGift(`${page}#${gift(draw)}`)
    await site.evaluate(() => cellar.click("Keep"))
  },
]

const gift = draw => forge([["f", 0]], [1 + draw(1000)])

test("whatever has changed the cellar, a crash two seconds later changes nothing", async t => {
  const [site, next] = [await visit(t), random(1)]
  const draw = below => Math.floor(below * next())

  // It begins as the page from before there was Keep left it.
  await site.evaluate(() => {
    const bottle = bars => ({ layers: [{ meter: "two", bars }], first_tempo: 99, last_tempo: 99 })
    localStorage.cellar = JSON.stringify([1, 2, 3, 4, 5, 6, 7, 8, 9].map(bottle))
  })
  await site.run(() => {})

  for (const last of changes) {
    for (let i = draw(3); i > 0; i--) await changes[draw(changes.length)](site, draw)
    const earlier = await contents(site)
    await last(site, draw)
    const bottles = await contents(site)
    assert.notDeepEqual(bottles, earlier)
    await crashAndExpect(site, bottles.map(([name]) => name))
    assert.deepEqual(await contents(site), bottles)
  }
})
