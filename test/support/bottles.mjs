// What the scripts about bottles share.
import assert from "node:assert/strict"
import { crc32 } from "node:zlib"

export function danceAndSend(site, dance) {
  const steps = async dance => {
    const danced = cellar.score(await cellar.dance(dance))
    const link = cellar.has("Copy link") ? await cellar.copyLink() : null
    return { danced, link, label: cellar.label(), canUncork: cellar.has("Uncork") }
  }
  return site.run(steps, dance)
}

export async function openAndUncork(site, link, ms) {
  await site.follow(link)
  return site.evaluate(async ms => {
    studio.recordOnly(Infinity, Infinity)
    return cellar.score(await cellar.uncork(ms))
  }, ms)
}

function assertSamePart(heard, expected) {
  expected.forEach(([name, time], i) => {
    const isSame = heard[i]?.[0] === name && Math.abs(heard[i][1] - time) <= 5
    assert.ok(isSame, `sound ${i} is ${heard[i]}, and not ${expected[i]}`)
  })
  assert.equal(heard.length, expected.length)
}

export function assertSame(heard, expected) {
  assert.ok(expected.notes.length > 0)
  assertSamePart(heard.stomps, expected.stomps)
  assertSamePart(heard.notes, expected.notes)
}

function varint(number, isSigned = false) {
  const bytes = []
  for (;;) {
    const low = ((number % 128) + 128) % 128
    number = Math.floor(number / 128)
    if (number === (isSigned && low >= 64 ? -1 : 0)) return [...bytes, low]
    bytes.push(low + 128)
  }
}

// Makes a link's bottle by hand. Each tread is a key, the gap before it and how far the band was
// ahead, and each layer is a number of bars. A bow is how many treads it follows, its time and how
// far the band was ahead.
export function forge(treads, layers = [1], bow = []) {
  const label = [1, 99, 99, layers.length, ...layers.map((bars, i) => 3 * bars + (i % 3))]
  const body = Buffer.from([
    ...[...label, 60_000, treads.length].flatMap(number => varint(number)),
    ...treads.flatMap(([key, gap, ahead = 0]) => [
      ...varint(4 * gap + "fj".indexOf(key), true),
      ...varint(ahead),
    ]),
    ...bow.flatMap((number, i) => varint(number, i === 1)),
  ])
  const checksum = Buffer.alloc(4)
  checksum.writeUInt32LE(crc32(body))
  return Buffer.concat([checksum, body]).toString("base64url")
}
