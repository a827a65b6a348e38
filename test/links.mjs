#!/usr/bin/env node
// Sends a bottle through the built page, and opens links that were made by hand.
import assert from "node:assert/strict"
import { test } from "node:test"
import { assertSame, danceAndSend, forge, openAndUncork } from "./support/bottles.mjs"
import { stomps } from "./support/dances.mjs"
import { openPage } from "./support/page.mjs"

const site = await openPage()

const page = await site.run(() => location.href)
const broken = "This bottle broke on the way"

test("300 uneven stomps make a short link, which breaks if it's damaged", async () => {
  const dance = stomps("fjj".repeat(100), { period: 600, wobble: 40 })
  const { danced, link } = await danceAndSend(site, dance)
  assert.ok(link.startsWith(page) && link.length <= page.length + 2000, `it's ${link.length} long`)
  assertSame(await openAndUncork(site, link, 200_000), danced)

  const saved = await site.evaluate(() => cellar.saved())
  assert.equal(saved.length, 1)
  const middle = Math.floor((page.length + link.length) / 2)
  const changed = [...link].with(middle, link[middle] === "A" ? "B" : "A").join("")
  for (const damaged of [link.slice(0, -10), changed]) {
    await site.follow(damaged)
    assert.ok(await site.shows(broken))
    assert.notDeepEqual(await site.evaluate(() => studio.press("f")), [])
    assert.deepEqual(await site.evaluate(() => cellar.saved()), saved)
  }
})

test("a link that's pasted into the page's own tab opens, and opens again", async () => {
  const link = `${page}#${forge([["f", 0]])}`
  await site.follow(page)
  for (let i = 0; i < 2; i++) {
    await site.pasteGift(link)
    await site.evaluate(() => studio.press("f"))
    assert.ok(!(await site.shows("A gift")))
  }
})

test("if the browser won't copy, the link is shown ready to copy, and F still stomps", async () => {
  const link = `${page}#${forge([["f", 0]])}`
  await site.follow(link)
  const [selected, isCopied, sounds] = await site.evaluate(async () => {
    navigator.clipboard.writeText = () => Promise.reject(new DOMException("", "NotAllowedError"))
    await cellar.click("Copy link")
    await studio.wait(1000)
    const field = document.activeElement
    return [
      field.value.slice(field.selectionStart, field.selectionEnd),
      cellar.shows("Link copied"),
      await studio.press("f"),
    ]
  })
  assert.equal(selected, link)
  assert.ok(!isCopied && sounds.length > 0)
})

const repeated = (count, tread) => Array.from({ length: count }, (_, i) => tread(i))
const waltzing = i => ["fjj"[i % 3], i && 400]
const stamping = i => (i < 20 ? waltzing(i) : ["f", 0])

const forgeries = {
  "every stomp at once": forge(repeated(3000, () => ["f", 0])),
  "stomps that run backwards": forge(repeated(3000, i => ["f", i && -400])),
  "a last stomp that comes first": forge([...repeated(2999, waltzing), ["f", -1_199_000]]),
  "a gap of days": forge([...repeated(30, waltzing), ["f", 500_000_000]]),
  "a band that's weeks ahead": forge(repeated(3000, i => [...waltzing(i), i < 12 ? 0 : 4e9])),
  "a band that's always a little ahead": forge(repeated(3000, i => [...waltzing(i), 2000])),
  "a bow with no band": forge(repeated(3000, waltzing), [1], [1, 0, 0]),
  "a bow from weeks before": forge(repeated(3000, waltzing), [1], [15, -2e9, 0]),
  "a bow that's weeks away": forge(repeated(3000, waltzing), [1], [15, 2e9, 0]),
  "a bow to a band that's weeks ahead": forge(repeated(3000, waltzing), [1], [15, 5700, 4e9]),
  "thousands of stamps at once": forge(repeated(3000, stamping), [1], [16, 6100, 0]),
  "stamps that go on for minutes": forge(repeated(3000, waltzing), [1], [15, 5700, 0]),
  "a label with 3,000 vast layers": forge([["f", 0]], repeated(3000, () => 2 ** 32 - 1)),
}

// Time on a busy machine says little, so this goes by how many sounds each tick starts.
for (const [name, bottle] of Object.entries(forgeries)) {
  test(`${name} can't flood the page, which can still be danced on`, async () => {
    await site.follow(`${page}#${bottle}`)
    const [busiest, own, label] = await site.evaluate(async () => {
      studio.recordOnly(Infinity, Infinity)
      const counts = [(await cellar.uncork(0)).length]
      for (let tick = 0; tick < 400; tick++) counts.push((await studio.wait(20)).length)
      const own = await studio.press("f")
      await studio.wait(30_000)
      await cellar.dance([..."fj".repeat(10)].map((key, i) => [key, 400 * i]))
      return [Math.max(...counts), own, cellar.label()]
    })
    assert.ok(busiest <= 200, `a tick started ${busiest} sounds`)
    assert.notDeepEqual(own, [])
    assert.match(label, /Polka/)
  })
}

test("a link of a megabyte, or of 3,001 stomps, is broken", async () => {
  for (const bottle of ["A".repeat(1_000_000), forge(repeated(3001, waltzing))]) {
    await site.follow(`${page}#${bottle}`)
    assert.ok(await site.shows(broken))
  }
})
