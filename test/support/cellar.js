// Runs in the page after studio.js, with the steps that the scripts about bottles share.
{
  const thuds = { 150: "f", 290: "j" }

  const control = name =>
    [...document.querySelectorAll("button, label")].find(it => it.textContent.trim() === name)

  window.cellar = {
    // A replay's first stomp comes this long after Uncork.
    leadIn: 80,

    has: name => control(name) !== undefined,
    shows: text => document.body.innerText.includes(text),
    label: () => document.querySelector(".label div")?.innerText.replace(/\n+/g, "; "),
    shelf: () => [...document.querySelectorAll(".shelf .plain")].map(it => it.ariaLabel),
    takeDown: place => studio.clickWithoutPointer(`.shelf .plain:nth-child(${place + 1})`),
    saved: () => Object.entries(localStorage).filter(([key]) => key.endsWith("cellar")),

    async click(name) {
      control(name).id ||= "clicked"
      const { id } = control(name)
      const sounds = await studio.clickWithoutPointer(`#${id}`)
      document.querySelector("#clicked")?.removeAttribute("id")
      return sounds
    },

    // Each stomp is a key, its time, and how long the page takes to hear of it. From here on
    // nothing is recorded, which saves time.
    async dance(stomps, ending = 30_000) {
      studio.recordOnly(Infinity, Infinity)
      const [start, sounds] = [studio.now(), []]
      for (const [key, time, age = 0] of stomps) {
        sounds.push(...(await studio.wait(Math.max(start + time + age - studio.now(), 0))))
        sounds.push(...(await studio.press(key, undefined, studio.now() - start - time)))
      }
      return [...sounds, ...(await studio.wait(ending))]
    },

    async uncork(ms) {
      return [...(await cellar.click("Uncork")), ...(await studio.wait(ms))]
    },

    // Returns at this time from the replay's first stomp.
    playUntil: time => cellar.uncork(cellar.leadIn + time),

    async copyLink() {
      let copied
      navigator.clipboard.writeText = async text => (copied = text)
      await cellar.click("Copy link")
      return copied
    },

    // Sorts sounds into stomps and the band's strings and skin, timed from the first stomp. The
    // rest are noises and pops, which differ each time.
    score(sounds) {
      const isThud = sound => sound.shape === "sine" && sound.pitch in thuds
      const isNote = sound => sound.shape === "triangle" || sound.shape === "sawtooth"
      const stomps = sounds.filter(isThud)
      const part = (found, name) =>
        found.map(sound => [name(sound.pitch), sound.time - stomps[0].time])
      return {
        stomps: part(stomps, pitch => thuds[pitch]),
        notes: part(sounds.filter(isNote), Math.round),
      }
    },
  }
}
