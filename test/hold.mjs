#!/usr/bin/env node
// Listens to the chord that the band holds between bars, in the way that listen.mjs describes.
// Times are in milliseconds from the first stomp.
import assert from "node:assert/strict"
import { readFile } from "node:fs/promises"
import { after, test } from "node:test"
import { openSite } from "./support/chromium.mjs"

const prelude = await readFile(new URL("support/studio.js", import.meta.url), "utf8")
const site = await openSite(process.env.SITE, prelude)
after(() => site.close())

const firstStomp = 10_000
const audible = 0.02

// One beat is dropped, so the band waits between its beats at 22.0 and 24.8 seconds.
const slipInSeven = "fjjfjfj".repeat(6) + "fjjfjf" + "fjjfjfj".repeat(2)

// Splits a stretch of time into tenths of a second, on the page's clock.
function tenths(from, to) {
  const starts = Array.from({ length: (to - from) / 100 }, (_, i) => firstStomp + from + 100 * i)
  return starts.map(start => [start, start + 100])
}

async function bandAlone(keys, period, spans) {
  const steps = async (keys, period, spans) => {
    await studio.tread(keys, period)
    return studio.levels(spans)
  }
  return site.record(Math.ceil((spans.at(-1)[1] - firstStomp) / 1000), steps, keys, period, spans)
}

function assertAudible(levels) {
  const peaks = levels.map(level => level.peak)
  assert.ok(Math.min(...peaks) > audible, `the peaks are ${peaks.map(peak => peak.toFixed(3))}`)
}

test("after a dropped beat in seven, the band can be heard all through its wait", async () => {
  assertAudible(await bandAlone(slipInSeven, 400, tenths(22_000, 24_800)))
})
