#!/usr/bin/env node
// A touch that stops the page from gliding pours nothing, and a tap on a page at rest pours a drop.
import assert from "node:assert/strict"
import { setTimeout as sleep } from "node:timers/promises"
import { withProfile } from "./support/chromium.mjs"

// Each event carries its own time, so that a slow machine can't slow the flick down.
async function flick(browser) {
  const start = Date.now() / 1000
  await browser.touch("touchStart", 450, start)
  for (let move = 1; move <= 5; move++) await browser.touch("touchMove", 450 - move * 12, start + move * 0.016)
  await browser.touch("touchEnd", undefined, start + 0.09)
}

// Chromium sends no click for a touch that stops a glide. If one comes, the touch was too late to
// show anything, as it may be on a busy machine, and this starts again.
async function stopAGlide(browser) {
  for (let tries = 0; tries < 10; tries++) {
    await browser.visit("/?seed=3")
    await browser.startBall(4)
    await browser.run(() => addEventListener("click", () => window.wasClicked = true))
    await flick(browser)
    await sleep(100)
    await browser.tap(200)
    await sleep(1500)
    if (await browser.run(() => !window.wasClicked)) return
  }

  assert.fail("the page never glided")
}

await withProfile(async launch => {
  const browser = await launch()
  await browser.send("Emulation.setDeviceMetricsOverride", { width: 390, height: 664, deviceScaleFactor: 1, mobile: true })
  await browser.send("Emulation.setTouchEmulationEnabled", { enabled: true })
  await stopAGlide(browser)
  assert.equal(await browser.text("#drops"), "18 drops")
  await browser.tap(100)
  await browser.until(() => document.querySelector("#drops").textContent === "17 drops")
})
