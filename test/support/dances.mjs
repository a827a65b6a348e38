// Dances that several scripts share. A stomp is a key and its time from the first.

export function random(seed) {
  const next = () => (seed = (seed * 48271) % 2147483647) / 2147483647
  for (let i = 0; i < 3; i++) next()
  return next
}

// Each stomp but the first is up to `wobble` milliseconds early or late.
export function stomps(keys, { period = 400, wobble = 0, seed = 1 } = {}) {
  const next = random(seed)
  return [...keys].map((key, i) => [key, i && i * period + wobble * (2 * next() - 1)])
}

// Begins with these keys, and then loses the beat until it has `count` stomps. `next` is from
// `random`.
export function wildDance(keys, { period, count, next }) {
  const dance = stomps(keys, { period })
  while (dance.length < count) {
    dance.push(["fj"[Math.round(next())], dance.at(-1)[1] + period * 1.8 * next()])
  }
  return dance
}

// The keys of a dance in seven that drops one beat, and goes on for this many bars. At 400 ms a
// beat, the band waits between its beats at 22.0 and 24.8 seconds.
export const slipInSeven = bars => "fjjfjfj".repeat(6) + "fjjfjf" + "fjjfjfj".repeat(bars)
