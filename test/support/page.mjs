// Opens the built page in Chromium, with its real speaker and instruments and a clock of the test's
// own. Each function that's passed to `run`, `record` or `evaluate` runs in the page, where
// studio.js provides `studio`, and cellar.js provides `cellar`.
import { readFile } from "node:fs/promises"
import { after } from "node:test"
import { openSite } from "./chromium.mjs"

// What the page's clock reads as it opens.
export const firstStomp = 10_000

// A sound that can be heard peaks above the first of these, and silence stays below the second.
export const audible = 0.02
export const silent = 0.002

// The page is closed after the test `t`, or if there's none, after the script's last.
export async function openPage(t = { after }) {
  const read = name => readFile(new URL(name, import.meta.url), "utf8")
  const prelude = (await read("studio.js")) + (await read("cellar.js"))
  const site = await openSite(process.env.SITE, prelude)
  t.after(() => site.close())

  return {
    ...site,
    shows: text => site.evaluate(text => cellar.shows(text), text),

    async pasteGift(link) {
      await site.paste(link)
      await site.evaluate(() => studio.until(() => cellar.shows("A gift")))
    },
  }
}
