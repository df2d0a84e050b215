#!/usr/bin/env node
// A win that's a second old outlasts a browser that's killed.
import assert from "node:assert/strict"
import { setTimeout as sleep } from "node:timers/promises"
import { withProfile } from "./support/chromium.mjs"

// This runs in the page, so that a slow machine can't make a press late.
function takeEveryGoldGaze() {
  return new Promise(done => new MutationObserver(() => {
    if (document.querySelector(".verdict")) done()
    document.querySelector(".controls.good #splash")?.click()
  }).observe(document.body, { subtree: true, attributeFilter: ["class"], childList: true }))
}

function marksOfTheHop() {
  const marks = document.querySelectorAll(".ball:first-of-type :is(.rating, .rosette)")
  return [...marks].map(mark => mark.ariaLabel).join(", ")
}

await withProfile(async launch => {
  let browser = await launch()
  await browser.visit("/?seed=5")
  await browser.startBall(0)
  await browser.run(takeEveryGoldGaze)
  await sleep(1000)
  await browser.kill()

  browser = await launch()
  await browser.visit("/?seed=5")
  await sleep(3000)
  assert.equal(await browser.run(marksOfTheHop), "3 of 3 hearts, Rosette earned")
})
