// Runs in the tab, before the page does. It gives the page an AudioContext that's the browser's own
// Web Audio, but plays into a recording. Both that and the page's frames keep a clock that moves only
// in `wait`, so a test hears the same samples however slow the machine is. As in a browser, the
// audio's clock stands still while it's suspended, so that time is left out of the recording.
export function installRecorder() {
  const samplesAMs = 48
  const offline = OfflineAudioContext.prototype
  const context = new OfflineAudioContext(2, 60_000 * samplesAMs, 1000 * samplesAMs)
  let now = 0, played = 0, recording = null, state = "running"

  function become(next) {
    if (state === next) return
    state = next
    context.dispatchEvent(new Event("statechange"))
  }

  // The page may wake its context, but that mustn't move the clock. In a call, it has to wait.
  let call = null, endCall = null
  Object.defineProperty(context, "state", { get: () => state })
  context.resume = async () => {
    await call
    become("running")
  }
  window.AudioContext = function () { return context }

  performance.now = () => now
  const nextRealFrame = requestAnimationFrame.bind(window)
  window.requestAnimationFrame = callback => nextRealFrame(() => callback(now))

  async function letPageCatchUp() {
    for (let frame = 0; frame < 3; frame++) await new Promise(nextRealFrame)
  }

  async function find(search) {
    for (let frame = 0; frame < 1200; frame++) {
      if (search()) return search()
      await new Promise(nextRealFrame)
    }
    throw new Error(`the page never showed ${search}`)
  }

  const playOn = () => recording ? offline.resume.call(context) : recording = context.startRendering()
  const nameOf = element => element.ariaLabel ?? element.textContent
  const named = (tag, name) => [...document.querySelectorAll(tag)].find(it => nameOf(it) === name)

  window.recorder = {
    async click(name) {
      const button = await find(() => named("button", name))
      button.click()
      await letPageCatchUp()
    },

    async chooseEntry(position) {
      const entry = await find(() => document.querySelectorAll("#heard button")[position])
      entry.click()
      await letPageCatchUp()
    },

    async slide(name, value) {
      const slider = await find(() => named("label", name)?.control)
      slider.value = value
      slider.dispatchEvent(new Event("input", { bubbles: true }))
      await letPageCatchUp()
    },

    // Web Audio works in blocks of 128 samples, and 8 ms is just three of them. Half a block early
    // is rounded up to the same block, whichever way the seconds are rounded.
    async wait(ms) {
      if (ms % 8 !== 0) throw new Error("a wait has to be a multiple of 8 ms")
      now += ms
      if (state === "running") {
        played += ms
        const paused = context.suspend((played * samplesAMs - 64) / context.sampleRate)
        playOn()
        await paused
      }

      await letPageCatchUp()
    },

    interrupt: () => become("suspended"),
    state: () => state,

    takeCall() {
      call = new Promise(resolve => endCall = resolve)
      become("suspended")
    },

    // Some browsers bring the sound back by themselves.
    async hangUp() {
      become("running")
      endCall()
      await letPageCatchUp()
    },

    // Ends the recording, and gives each ear's samples up to now.
    async finish() {
      if (document.querySelector("audio, video")) throw new Error("a tag could play unrecorded")
      playOn()
      const buffer = await recording
      return [0, 1].map(ear => [...buffer.getChannelData(ear).subarray(0, played * samplesAMs)])
    },
  }
}
