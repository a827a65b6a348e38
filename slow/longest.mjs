#!/usr/bin/env node
// Dances the longest dance that a bottle holds, and one stomp more. It takes a few minutes, so the
// gate doesn't run it. After `stet build`, run `SITE=site/tmp/site slow/longest.mjs`.
import assert from "node:assert/strict"
import { test } from "node:test"
import { assertSame, danceAndSend, openAndUncork } from "../test/support/bottles.mjs"
import { stomps } from "../test/support/dances.mjs"
import { openPage } from "../test/support/page.mjs"

const dance = stomps("fjj".repeat(1001), { period: 200, wobble: 20 })

const dances = {
  "a stumble": dance.slice(0, 3000),
  "a bow": [...dance.slice(0, 3000), ["b", 599_850]],
  "a stamp": [...dance.slice(0, 2999), ["b", 599_650], ["f", 600_500]],
}

for (const [name, whole] of Object.entries(dances)) {
  test(`a dance of 3,000 stomps that ends with ${name} can be sent and uncorked`, async t => {
    const site = await openPage(t)
    const { danced, link } = await danceAndSend(site, whole)
    assert.equal(danced.stomps.length, 3000)
    assertSame(await openAndUncork(site, link, 630_000), danced)
  })
}

test("a dance of 3,001 stomps can only be kept", async t => {
  const site = await openPage(t)
  const { label, link, canUncork } = await danceAndSend(site, dance.slice(0, 3001))
  assert.match(label, /Bottled without its music/)
  assert.ok(link === null && !canUncork)
  await site.evaluate(() => cellar.click("Keep"))
  assert.ok(await site.evaluate(() => JSON.parse(cellar.saved()[0][1])[0].is_kept))
})
