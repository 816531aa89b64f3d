#!/usr/bin/env node
// Goes Back and Forward in Chromium, which keeps a page just as it was left. The page tests can't,
// since their Back loads the page afresh.
import assert from "node:assert/strict"
import { after, test } from "node:test"
import { setTimeout as sleep } from "node:timers/promises"
import { launch } from "./chromium.mjs"

const chromium = await launch(process.env.SITE)
after(() => chromium.close())

// This runs in the tab.
function installPlayer() {
  const texts = selector => [...document.querySelectorAll(selector)].map(it => it.textContent)
  addEventListener("pageshow", event => window.wasKept = event.persisted)
  addEventListener("pagehide", () => delete window.wasKept)
  window.player = {
    press(key) {
      const event = new KeyboardEvent("keydown", { key, bubbles: true })
      document.querySelector("main").dispatchEvent(event)
    },
    slide(id, value) {
      const slider = Object.assign(document.getElementById(id), { value })
      slider.dispatchEvent(new Event("input", { bubbles: true }))
    },
    point(type, id) {
      const event = new PointerEvent(type, { pointerId: 1, bubbles: true })
      document.getElementById(id)?.dispatchEvent(event)
    },
    allShown: () => [document.body.innerText, texts(".chalk-line").length, sessionStorage.progress],
    shown: () => texts("#in-hand, #coins, .entry-name"),
    isReady: () => window.wasKept !== undefined
      && texts("#post, .scrubber label").some(it => it !== "Listen…"),
  }
}

async function openStore() {
  const run = await chromium.open(installPlayer)

  // There's nothing to run code in while the tab is between pages.
  async function waitUntilReady(condition = "true") {
    for (let tries = 0; tries < 600; tries++) {
      await sleep(50)
      if (await run(`${condition} && player.isReady()`).catch(() => false)) return
    }

    assert.fail("the page never offered a tape or a replay")
  }

  async function press(key) {
    await run(`player.press("${key}")`)
    await waitUntilReady()
  }

  async function drop(key, tilt, shove) {
    await run(`player.slide("tilt", ${tilt}); player.slide("shove", ${shove})`)
    await press(key)
  }

  async function go(step) {
    const from = await run("performance.timeOrigin")
    await run(`void setTimeout(() => ${step})`)
    await waitUntilReady(`performance.timeOrigin !== ${from}`)
    await run("new Promise(requestAnimationFrame)")
  }

  await waitUntilReady()
  const save = progress => run(`sessionStorage.progress = '${JSON.stringify(progress)}'`)
  return { run, press, drop, go, save, shown: () => run("player.shown()") }
}

test("Back and Forward show the tab's latest night, with its take-back used", async context => {
  const tab = await openStore()
  await tab.drop(" ", 26, 8)
  await tab.drop(" ", -6, 2)
  await tab.go(`location.assign("/?again")`)
  await tab.press("u")
  await tab.drop(" ", 0, 5)
  await tab.drop(" ", 10, 5)
  await tab.drop("d", 0, 5)

  await tab.go("history.back()")
  if (!await tab.run("wasKept")) context.diagnostic("this Chromium loaded the page afresh")
  const latest = ["17", "4", "Tape 1", "Tape 2", "Tape 3", "Coin 1"]
  assert.deepEqual(await tab.shown(), latest)
  await tab.press("u")
  assert.deepEqual(await tab.shown(), latest)
  await tab.go("location.reload()")
  assert.deepEqual(await tab.shown(), latest)

  await tab.drop("d", 0, 5)
  await tab.go("history.forward()")
  assert.deepEqual(await tab.shown(), ["17", "3", ...latest.slice(2), "Coin 2"])
})

const level = { tilt: 0, shove: 5 }
const stack = (night, count) => ({ night, is_mirrored: false, throws: Array(count).fill(level) })
const taken_back = { throw: level, went_in: 1, came_out: 1, aim: { tilt: 8, shove: 2 } }
const [underWay, finished] = [{ ...stack("monday", 1), taken_back }, stack("wednesday", 10)]

for (const [doing, tapes, step, later] of [
  ["aiming", 9, `player.press("ArrowLeft")`, finished],
  ["dropping a coin", 9, `player.press("d")`, underWay],
  ["jamming the slot", 9, `player.press(" ")`, finished],
  ["replaying", 10, `player.press(" ")`, underWay],
  ["playing an entry", 9, `player.press("r")`, underWay],
  ["asking about walking away", 9, `document.querySelector(".night").click()`, underWay],
  ["being dragged on", 9, `player.point("pointerdown", "grip")`, underWay],
  ["being chalked on", 9, `player.point("pointerdown", "chalkboard")`, underWay],
]) {
  test(`Back shows just what a reload would, if the page was ${doing}`, async () => {
    const tab = await openStore()
    await tab.save(stack("monday", tapes))
    await tab.go("location.reload()")
    await tab.go(`{ ${step}; location.assign("/?again") }`)
    await tab.save(later)
    await tab.run(`sessionStorage.removeItem("chalk")`)

    // Nothing that was begun in the earlier night may go on.
    await tab.go("history.back()")
    const shown = await tab.run("player.allShown()")
    for (const id of ["grip", "chalkboard"]) {
      await tab.run(`player.point("pointermove", "${id}"); player.point("pointerup", "${id}")`)
    }

    await sleep(700)
    assert.deepEqual(await tab.run("player.allShown()"), shown)
    await tab.go("location.reload()")
    assert.deepEqual(shown, await tab.run("player.allShown()"))
  })
}
