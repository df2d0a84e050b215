#!/usr/bin/env node
// A touch that stops the page from gliding pours nothing, and a tap on a page at rest pours a drop.
import assert from "node:assert/strict"
import { setTimeout as sleep } from "node:timers/promises"
import { withProfile } from "./support/chromium.mjs"

// Each event carries its own time, so that a slow machine can't slow the flick down.
async function flick(browser) {
  const start = Date.now() / 1000
  await browser.touch("touchStart", 450, start)
  for (let move = 1; move <= 4; move++) await browser.touch("touchMove", 450 - move * 20, start + move * 0.016)
  await browser.touch("touchEnd", undefined, start + 0.07)
}

// These two run in the page. The first finds a place on the screen that's well inside an element.
function heightOf(id) {
  const box = document.getElementById(id).getBoundingClientRect()
  const top = Math.max(box.top - visualViewport.offsetTop, 0)
  return (top + Math.min(box.height / 3, 60)) * visualViewport.scale
}

function watchTouches() {
  addEventListener("pointerdown", event => window.touched = event.target.id)
  addEventListener("click", () => window.wasClicked = true)
}

// Chromium sends no click for a touch that stops a glide. On a busy machine the touch may come too
// late for that, or miss its mark, and then this starts again.
async function stopAGlide(browser, { id, delay, hold, zoom }) {
  for (let tries = 0; tries < 10; tries++) {
    await browser.visit("/?seed=3")
    await browser.startBall(4)
    await browser.send("Emulation.setPageScaleFactor", { pageScaleFactor: zoom })
    await browser.run(watchTouches)
    await flick(browser)
    await sleep(delay)
    await browser.tap(await browser.run(heightOf, id), hold)
    await sleep(1500)
    if (await browser.run(id => window.touched === id && !window.wasClicked, id)) return
  }

  assert.fail("no touch ever stopped a glide")
}

const usual = { id: "ballroom", delay: 100, hold: 0, zoom: 1 }
const ways = [{}, { delay: 0 }, { delay: 200 }, { hold: 350 }, { id: "splash" }, { zoom: 2 }]

await withProfile(async launch => {
  const browser = await launch(), drops = []
  await browser.send("Emulation.setDeviceMetricsOverride", { width: 390, height: 664, deviceScaleFactor: 1, mobile: true })
  await browser.send("Emulation.setTouchEmulationEnabled", { enabled: true })
  for (const way of ways) {
    const touch = { ...usual, ...way }
    await stopAGlide(browser, touch)
    const afterStopping = await browser.text("#drops")
    await browser.tap(await browser.run(heightOf, touch.id), touch.hold)
    await sleep(500)
    drops.push([way, afterStopping, await browser.text("#drops")])
  }

  assert.deepEqual(drops, ways.map(way => [way, "18 drops", "17 drops"]))
})
