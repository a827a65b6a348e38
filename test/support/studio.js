// Runs in the page, before its own script. It gives the page a clock that moves only when a test
// says so, and an audio context that records, so no result depends on how busy the machine is.
// Every time that a test sees is in milliseconds on the page's clock.
{
  const sampleRate = 24_000
  const recordedSeconds = Number(new URLSearchParams(location.search).get("seconds"))
  const frameMs = 500

  const realTimeout = window.setTimeout.bind(window)
  const settle = () => scheduler.yield()

  // This starts well after 0, so that the page's clock can't be mistaken for the audio clock.
  let now = 10_000
  let lastTimer = 0
  const timers = new Map()
  performance.now = () => now
  let eventAge = 0
  let lateness = () => 0
  Object.defineProperty(Event.prototype, "timeStamp", { get: () => now - eventAge })
  window.setTimeout = (run, delay = 0, ...args) => {
    timers.set(++lastTimer, { due: now + delay + lateness(), run: () => run(...args) })
    return lastTimer
  }
  window.requestAnimationFrame = draw => setTimeout(() => draw(now), frameMs)
  window.clearTimeout = window.cancelAnimationFrame = id => timers.delete(id)

  // As in a browser, the audio clock stands still until the page asks for sound.
  let audio
  let audioStep = 0
  window.AudioContext = class extends OfflineAudioContext {
    wokenAt = null
    interruptedAt = null

    constructor() {
      super(1, recordedSeconds * sampleRate, sampleRate)
      audio = this
    }

    get state() {
      return this.wokenAt === null || this.interruptedAt !== null ? "suspended" : "running"
    }

    get exactTime() {
      return ((this.interruptedAt ?? now) - (this.wokenAt ?? now)) / 1000
    }

    get currentTime() {
      const time = this.exactTime
      return audioStep === 0 ? time : time - (time % audioStep)
    }

    async resume() {
      this.wokenAt ??= now
    }
  }

  // No two stomps are quite alike, so their chances come from a seed.
  let seed = 1
  crypto.getRandomValues = numbers => {
    const bytes = new Uint8Array(numbers.buffer, numbers.byteOffset, numbers.byteLength)
    for (let i = 0; i < bytes.length; i++) bytes[i] = seed = (seed * 48271) % 2147483647
    return numbers
  }

  let started = []
  let isMuted = false
  let recorded = [0, Infinity]
  for (const { prototype } of [AudioScheduledSourceNode, AudioBufferSourceNode]) {
    const start = prototype.start
    prototype.start = function (at = 0, ...rest) {
      const time = Math.round(now + 1000 * Math.max(at - audio.exactTime, 0))
      started.push({ time, pitch: this.frequency?.value, shape: this.type })
      if (!isMuted && recorded[0] <= time && time < recorded[1]) start.call(this, at, ...rest)
      else this.stop = () => {}
    }
  }

  // Even a silent instrument is slow to render, so those from long before are left unconnected.
  const connect = AudioNode.prototype.connect
  AudioNode.prototype.connect = function (next, ...rest) {
    return now < recorded[0] - 200 ? next : connect.call(this, next, ...rest)
  }

  // Each of the steps below returns the oscillators and noises that the page started during it.
  async function soundsOf(step) {
    started = []
    await step()
    await settle()
    return started
  }

  window.studio = {
    now: () => now,

    seed(number) {
      seed = number
    },

    async ready() {
      while (!audio || !document.querySelector(".pad")) {
        await new Promise(resolve => realTimeout(resolve, 10))
        await studio.wait(0)
      }
    },

    // Waits in real time, for something that the page's own clock doesn't bring.
    async until(isDone) {
      while (!isDone()) await new Promise(resolve => realTimeout(resolve, 10))
    },

    wait: ms =>
      soundsOf(async () => {
        const end = now + ms
        for (;;) {
          const [id, timer] = [...timers].sort(([, a], [, b]) => a.due - b.due)[0] ?? []
          if (!timer || timer.due > end) break
          timers.delete(id)
          now = Math.max(now, timer.due)
          timer.run()
          await settle()
        }
        now = end
      }),

    // On a busy page, a key is `age` milliseconds old by the time that it's heard of.
    press: (key, code = `Key${key.toUpperCase()}`, age = 0) =>
      soundsOf(() => {
        const options = { key, code, bubbles: true, cancelable: true }
        eventAge = age
        const target = document.activeElement.closest("main *") ?? document.querySelector("main")
        target.dispatchEvent(new KeyboardEvent("keydown", options))
        eventAge = 0
      }),

    clickWithoutPointer: selector => soundsOf(() => document.querySelector(selector).click()),

    // Presses each key in turn, a beat apart. Only the band is recorded and returned.
    async tread(keys, period) {
      const sounds = []
      for (const key of keys) {
        isMuted = true
        await studio.press(key)
        isMuted = false
        sounds.push(...(await studio.wait(period)))
      }
      return sounds
    },

    // Leaves out of the recording whatever starts at any other time.
    recordOnly(from, to) {
      recorded = [from, to]
    },

    // From now on, each timer is late by up to this much.
    delayTimers(most, seed) {
      lateness = () => (most * (seed = (seed * 48271) % 2147483647)) / 2147483647
    },

    // A real audio clock moves a buffer at a time.
    stepAudioClock(ms) {
      audioStep = ms / 1000
    },

    // Time passes, and no timer runs.
    freeze(ms) {
      now += ms
    },

    // A browser that trusts the site starts the audio clock without being asked.
    startAudio: () => audio.resume(),

    // The audio clock stops, as it does for a phone call.
    interruptAudio() {
      audio.interruptedAt = now
    },

    // It goes on from where it stopped.
    restoreAudio() {
      audio.wokenAt += now - audio.interruptedAt
      audio.interruptedAt = null
    },

    // Renders the recording, and returns the loudest sample and the root mean square in each span
    // of time.
    async levels(spans) {
      const samples = (await audio.startRendering()).getChannelData(0)
      const index = time => ((time - audio.wokenAt) * sampleRate) / 1000
      return spans.map(([from, to]) => {
        const span = samples.slice(index(from), index(to))
        if (span.length === 0) throw new Error(`the recording ends before ${from}`)
        return {
          peak: span.reduce((peak, sample) => Math.max(peak, Math.abs(sample)), 0),
          rms: Math.sqrt(span.reduce((sum, sample) => sum + sample ** 2, 0) / span.length),
        }
      })
    },

    peaks: async spans => (await studio.levels(spans)).map(level => level.peak),
  }
}
