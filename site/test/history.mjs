#!/usr/bin/env node
// Goes Back and Forward in Chromium, which keeps a page just as it was left. The page tests can't,
// since their Back loads the page afresh.
import assert from "node:assert/strict"
import { after, test } from "node:test"
import { setTimeout as sleep } from "node:timers/promises"
import { launch } from "./chromium.mjs"

const chromium = await launch(process.env.SITE)
after(() => chromium.close())

// This runs in the tab.
function installPlayer() {
  const texts = selector => [...document.querySelectorAll(selector)].map(it => it.textContent)
  addEventListener("pageshow", event => window.wasKept = event.persisted)
  window.player = {
    press(key) {
      document.querySelector("main").dispatchEvent(new KeyboardEvent("keydown", { key, bubbles: true }))
    },
    slide(id, value) {
      const slider = Object.assign(document.getElementById(id), { value })
      slider.dispatchEvent(new Event("input", { bubbles: true }))
    },
    shown: () => texts("#in-hand, #coins, .entry-name"),
    isReady: () => window.wasKept !== undefined && texts("#post")[0] === "Post it",
  }
}

async function openStore() {
  const run = await chromium.open(installPlayer)

  // There's nothing to run code in while the tab is between pages.
  async function waitUntilReady(condition = "true") {
    for (let tries = 0; tries < 600; tries++) {
      await sleep(50)
      if (await run(`${condition} && player.isReady()`).catch(() => false)) return
    }

    assert.fail("the page never offered a tape")
  }

  async function press(key) {
    await run(`player.press("${key}")`)
    await waitUntilReady()
  }

  async function drop(key, tilt, shove) {
    await run(`player.slide("tilt", ${tilt}); player.slide("shove", ${shove})`)
    await press(key)
  }

  async function go(step) {
    const from = await run("performance.timeOrigin")
    await run(`void setTimeout(() => ${step})`)
    await waitUntilReady(`performance.timeOrigin !== ${from}`)
  }

  await waitUntilReady()
  return { press, drop, go, shown: () => run("player.shown()"), wasKept: () => run("wasKept") }
}

test("Back and Forward show the tab's latest night, with its take-back used", async context => {
  const tab = await openStore()
  await tab.drop(" ", 26, 8)
  await tab.drop(" ", -6, 2)
  await tab.go(`location.assign("/?again")`)
  await tab.press("u")
  await tab.drop(" ", 0, 5)
  await tab.drop(" ", 10, 5)
  await tab.drop("d", 0, 5)

  await tab.go("history.back()")
  if (!await tab.wasKept()) context.diagnostic("this Chromium loaded the page afresh")
  const latest = ["17", "4", "Tape 1", "Tape 2", "Tape 3", "Coin 1"]
  assert.deepEqual(await tab.shown(), latest)
  await tab.press("u")
  assert.deepEqual(await tab.shown(), latest)
  await tab.go("location.reload()")
  assert.deepEqual(await tab.shown(), latest)

  await tab.drop("d", 0, 5)
  await tab.go("history.forward()")
  assert.deepEqual(await tab.shown(), ["17", "3", ...latest.slice(2), "Coin 2"])
})
