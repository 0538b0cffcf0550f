#!/usr/bin/env node
// Restarts Chromium's graphics process, which wipes every canvas, as a driver's reset does.
import { deepStrictEqual } from "node:assert"
import { createHash } from "node:crypto"
import { setTimeout as sleep } from "node:timers/promises"
import { isDeepStrictEqual } from "node:util"
import { until, with_tab } from "./chromium.mjs"

const first_lease = {
  seed: 1,
  month: 0,
  entries: [{ tip: ["sandstone", 12] }, { build: 36 }].map(move => ({ month: 0, move })),
}

// Each canvas's label, and a digest of its pixels.
async function pictures(tab) {
  const found = await tab.run(() => {
    return [...document.querySelectorAll("canvas")].map(it => [it.ariaLabel, it.toDataURL()])
  })

  return found.map(([label, pixels]) => `${label} ${createHash("md5").update(pixels).digest("hex")}`)
}

// The river eases toward the month's flow for ever, unless a frame is so late that it gets there.
function hold_up_a_frame() {
  for (const start = performance.now(); performance.now() - start < 300;);
  return new Promise(resolve => requestAnimationFrame(() => requestAnimationFrame(resolve)))
}

async function still_pictures(tab) {
  let last
  await until("the pictures are still", async () => {
    const before = last
    await tab.run(hold_up_a_frame)
    last = await pictures(tab)
    return isDeepStrictEqual(last, before)
  })

  return last
}

// Returns a second after the browser has given the graphics back.
async function restart_graphics(tab) {
  await tab.run(() => {
    window.is_restored = false
    document.querySelector("#map").oncontextrestored = () => window.is_restored = true
  })

  await tab.command("Browser.crashGpuProcess")
  await until("the graphics are back", () => tab.run(() => window.is_restored))
  await sleep(1000)
}

async function aim_and_give_up(tab) {
  await tab.click("Tip in the river")
  for (const key of ["PageUp", "PageUp", "PageUp", "Escape"]) {
    const code = { PageUp: 33, Escape: 27 }[key]
    await tab.send("Input.dispatchKeyEvent", { type: "keyDown", key, windowsVirtualKeyCode: code })
    await sleep(100)
  }
}

await with_tab(async tab => {
  await tab.open_game(first_lease)
  for (const occasion of ["a restart", "a second restart", "a restart while zoomed in"]) {
    if (occasion.endsWith("zoomed in")) await tab.click("Zoom in")
    const before = await still_pictures(tab)
    await restart_graphics(tab)
    deepStrictEqual({ [occasion]: await pictures(tab) }, { [occasion]: before })
    await aim_and_give_up(tab)
    deepStrictEqual({ aiming: await still_pictures(tab) }, { aiming: before })
  }
})
