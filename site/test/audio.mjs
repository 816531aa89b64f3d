#!/usr/bin/env node
// Plays the built page in Chromium, and checks the samples that come out of its audio. The page
// tests can't, since they see only what the speaker is given.
import assert from "node:assert/strict"
import { after, test } from "node:test"
import { launch } from "./chromium.mjs"
import { installRecorder } from "./recorder.mjs"

const chromium = await launch(process.env.SITE)
after(() => chromium.close())

async function openStore() {
  const run = await chromium.open(installRecorder)
  const step = name => (...args) => run(`recorder.${name}(...${JSON.stringify(args)})`)
  const steps = [
    "click", "chooseEntry", "slide", "wait", "interrupt", "takeCall", "hangUp", "state", "finish",
  ]
  return Object.fromEntries(steps.map(name => [name, step(name)]))
}

async function post(tab, tilt, shove) {
  await tab.slide("Tilt", tilt)
  await tab.slide("Shove", shove)
  await tab.click("Post it")
}

const at = ms => ms * 48
const during = (ear, from, to) => ear.subarray(at(from), to && at(to))
const listen = async tab => (await tab.finish()).map(ear => Float32Array.from(ear))
const peak = ear => ear.reduce((most, sample) => Math.max(most, Math.abs(sample)), 0)
const energy = ear => ear.reduce((sum, sample) => sum + sample * sample, 0)
const isSame = (a, b) => a.length === b.length && a.every((sample, i) => sample === b[i])

// A start that's given in seconds can be a hair off its sample, and the browser then interpolates.
const isNear = (a, b) => a.length === b.length && a.every((it, i) => Math.abs(it - b[i]) < 1e-9)

// The first sample from this time on that isn't silent.
function onset(ear, from = 0) {
  const found = during(ear, from).findIndex(sample => sample !== 0)
  return found < 0 ? "never" : at(from) + found
}

// The shove takes 200 ms. The flap shuts 75 ms after that, and a level tape lands 545 ms after it.
test("there's silence until the flap shuts, and again until the tape lands", async () => {
  const tab = await openStore()
  await tab.slide("Tilt", 5)
  await tab.wait(1000)
  await post(tab, 0, 5)
  await tab.wait(4000)
  for (const ear of await listen(tab)) {
    assert.equal(onset(ear), at(1275))
    assert.equal(onset(ear, 1400), at(1745))
    assert.ok(peak(during(ear, 1745, 1770)) > 0.3, "the landing is too quiet")
    assert.equal(onset(ear, 4000), "never")
  }
})

// The hardest shove at the steepest tilt strikes the wall 150 ms after the hand lets go.
for (const [side, tilt] of [["left", -30], ["right", 30]]) {
  test(`a knock on the ${side} wall is in the ${side} ear`, async () => {
    const tab = await openStore()
    await post(tab, tilt, 10)
    await tab.wait(1000)
    const [left, right] = (await listen(tab)).map(ear => during(ear, 350, 700))
    const [near, far] = side === "left" ? [left, right] : [right, left]
    assert.ok(energy(near) > 50 * energy(far), `${energy(near)} against ${energy(far)}`)
  })
}

test("a tape rings on after the next has been posted", async () => {
  const tab = await openStore()
  await post(tab, 30, 10)
  await tab.wait(3504)
  await post(tab, 0, 5)
  await tab.wait(200)
  const [, right] = await listen(tab)
  assert.ok(peak(during(right, 3600)) > 0.0002)
})

test("walking away cuts off the sound without a click, and the next tape is heard", async () => {
  const tab = await openStore()
  await post(tab, 30, 10)
  await tab.wait(400)
  await tab.click("Monday")
  await tab.click("Walk away")
  await tab.wait(4000)
  await post(tab, 0, 5)
  await tab.wait(1000)
  const [left, right] = await listen(tab)
  assert.ok(peak(during(right, 400, 402)) > 0.05, "the wall stopped ringing all at once")
  for (const ear of [left, right]) {
    assert.ok(peak(during(ear, 450, 4675)) < 0.0001, "the first tape can still be heard")
    assert.ok(peak(during(ear, 5145, 5170)) > 0.3, "the next tape can't be heard")
  }
})

test("the replay sounds as the drop did, from where it's scrubbed to until it's paused", async () => {
  const tab = await openStore()
  for (let count = 0; count < 10; count++) {
    await post(tab, 0, 5)
    await tab.wait(2400)
  }

  await tab.slide("Replay", 300)
  await tab.click("Play")
  await tab.wait(400)
  await tab.click("Pause")
  await tab.wait(2000)
  for (const ear of await listen(tab)) {
    assert.equal(onset(ear, 24_000), at(24_245))
    assert.ok(isSame(during(ear, 24_245, 24_400), during(ear, 745, 900)), "it's another sound")
    assert.ok(peak(during(ear, 24_450)) < 0.0001, "it plays on after the pause")
  }
})

// It glances off the right wall 205 ms after the hand lets go, and a level coin lands after 545.
test("a coin is heard after the flap, at its time and on its side", async () => {
  const tab = await openStore()
  await tab.click("Drop a coin")
  await tab.wait(4000)
  await tab.slide("Tilt", 30)
  await tab.slide("Shove", 10)
  await tab.click("Drop a coin")
  await tab.wait(1000)
  const [left, right] = await listen(tab)
  for (const ear of [left, right]) {
    assert.equal(onset(ear), at(275))
    assert.equal(onset(ear, 400), at(745))
    assert.ok(peak(during(ear, 745, 770)) > 0.3, "the landing is too quiet")
  }

  assert.equal(onset(right, 4400), at(4405))
  assert.ok(energy(during(right, 4400, 4740)) > 50 * energy(during(left, 4400, 4740)))
})

// An entry starts from the moment of letting go, so it's 200 ms sooner than a drop.
test("an entry plays the very samples that its tape did, with nothing else ringing", async () => {
  const tab = await openStore()
  await post(tab, 26, 8)
  await tab.wait(6000)
  await post(tab, -30, 10)
  await tab.wait(3200)
  await tab.chooseEntry(0)
  await tab.wait(5000)
  for (const ear of await listen(tab)) {
    const [first, again] = [during(ear, 275, 5000), during(ear, 9275, 14_000)]
    assert.ok(peak(during(ear, 9100, 9200)) > 0.0002, "the second tape had already died away")
    assert.ok(first.every((sample, i) => Math.abs(sample - again[i]) < 1e-6), "it's another sound")
  }
})

test("posting cuts an entry off, and only the new tape is heard", async () => {
  async function secondTape(hearsFirstAgain) {
    const tab = await openStore()
    await post(tab, 26, 8)
    await tab.wait(6000)
    if (hearsFirstAgain) await tab.chooseEntry(0)
    await tab.wait(304)
    await post(tab, 0, 5)
    await tab.wait(2000)
    return (await listen(tab))[1]
  }

  const [after, alone] = [await secondTape(true), await secondTape(false)]
  assert.ok(peak(during(after, 6200, 6304)) > 0.1, "the entry wasn't heard")
  const [heard, due] = [during(after, 6400), during(alone, 6400)]
  assert.ok(heard.every((sample, i) => Math.abs(sample - due[i]) < 1e-6), "the entry plays on")
})

test("a take-back cuts off a tape that's still ringing or being heard again, and is silent", async () => {
  for (const hearsItAgain of [false, true]) {
    const tab = await openStore()
    await post(tab, 30, 10)
    await tab.wait(3200)
    if (hearsItAgain) await tab.chooseEntry(0)
    await tab.wait(304)
    await tab.click("Take it back")
    await tab.wait(2000)
    const [left, right] = await listen(tab)
    assert.ok(peak(during(right, 3400, 3504)) > 0.0002, "there was nothing to cut off")
    for (const ear of [left, right]) assert.ok(peak(during(ear, 3600)) < 1e-6, "it plays on")
  }
})

test("a tape wakes the audio after a phone has suspended it", async () => {
  const tab = await openStore()
  await post(tab, 0, 5)
  await tab.wait(2400)
  await tab.interrupt()
  await post(tab, 0, 5)
  assert.equal(await tab.state(), "running")
})

test("a landing that was missed while the phone was locked isn't heard under the next tape", async () => {
  const tab = await openStore()
  await post(tab, 0, 5)
  await tab.wait(600)
  await tab.interrupt()
  await tab.wait(3000)
  await post(tab, 0, 5)
  await tab.wait(1000)
  for (const ear of await listen(tab)) assert.equal(onset(ear, 600), at(875))
})

// Posts a tape at 0, 3 and 6 seconds, with other steps at their own times, and listens until 8.
async function threeTapes(steps = []) {
  const tab = await openStore()
  const posts = [0, 3000, 6000].map(ms => [ms, () => post(tab, 0, 5)])
  let now = 0
  for (const [ms, step] of [...posts, ...steps].sort(([a], [b]) => a - b)) {
    if (ms > now) await tab.wait(ms - now)
    now = ms
    await step(tab)
  }

  await tab.wait(8000 - now)
  return listen(tab)
}

test("whenever a call comes, each sound after it is on time or isn't heard at all", async () => {
  const usual = await threeTapes()
  const calls = [[96, 400], [600, 2000], [760, 1200], [600, 3400], [2800, 3400], [2800, 5000]]
  for (const [from, to] of calls) {
    const ears = await threeTapes([[from, tab => tab.takeCall()], [to, tab => tab.hangUp()]])
    const nextTape = Math.ceil(to / 3000) * 3000
    for (const [side, ear] of ears.entries()) {
      const [heard, due] = [during(ear, from), during(usual[side], to)]
      const isOnTime = (sample, i) => sample === 0 || Math.abs(sample - due[i]) < 0.001
      assert.ok(heard.every(isOnTime), `a sound is out of time after a call from ${from} to ${to}`)
      assert.ok(isNear(during(heard, nextTape - to), during(due, nextTape - to)), "a tape is lost")
    }
  }
})

// The second tape lands on the first, 720 ms after it's posted. The call takes the first 400 of those.
test("a tape that's posted during a call is heard to land if the call has ended by then", async () => {
  const ears = await threeTapes([[2800, tab => tab.takeCall()], [3400, tab => tab.hangUp()]])
  for (const ear of ears) assert.equal(onset(ear, 2800), at(2800 + 720 - 400))
})
