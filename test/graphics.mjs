#!/usr/bin/env node
// Restarts Chromium's graphics process, which wipes every canvas, as a driver's reset does.
import { deepStrictEqual } from "node:assert"
import { createHash } from "node:crypto"
import { setTimeout as sleep } from "node:timers/promises"
import { isDeepStrictEqual } from "node:util"
import { until, with_tab } from "./chromium.mjs"

const first_lease = {
  seed: 1,
  month: 0,
  entries: [{ tip: ["sandstone", 12] }, { build: 36 }].map(move => ({ month: 0, move })),
}

// Each canvas's label, and a digest of its pixels.
async function pictures(tab) {
  const found = await tab.run(() => {
    return [...document.querySelectorAll("canvas")].map(it => [it.ariaLabel, it.toDataURL()])
  })

  return found.map(([label, pixels]) => `${label} ${createHash("md5").update(pixels).digest("hex")}`)
}

// The river eases toward the month's flow for ever, unless a frame is so late that it gets there.
function hold_up_a_frame() {
  for (const start = performance.now(); performance.now() - start < 300;);
  return new Promise(resolve => requestAnimationFrame(() => requestAnimationFrame(resolve)))
}

async function still_pictures(tab) {
  let last
  await until("the pictures are still", async () => {
    const before = last
    await tab.run(hold_up_a_frame)
    last = await pictures(tab)
    return isDeepStrictEqual(last, before)
  })

  return last
}

// Returns a second after the browser has given the graphics back.
async function restart_graphics(tab, meanwhile = async () => {}) {
  await tab.run(() => {
    const map = document.querySelector("#map")
    window.heard = []
    map.oncontextlost = map.oncontextrestored = event => heard.push(event.type)
  })

  await tab.command("Browser.crashGpuProcess")
  await until("the graphics are gone", () => tab.run(() => heard.includes("contextlost")))
  await meanwhile()
  await until("the graphics are back", () => tab.run(() => heard.includes("contextrestored")))
  await sleep(1000)
}

async function aim_and_give_up(tab) {
  await tab.click("Tip in the river")
  for (const key of ["PageUp", "PageUp", "PageUp", "Escape"]) {
    const code = { PageUp: 33, Escape: 27 }[key]
    await tab.send("Input.dispatchKeyEvent", { type: "keyDown", key, windowsVirtualKeyCode: code })
    await sleep(100)
  }
}

async function the_first_day(tab) {
  await tab.open_game(first_lease)
  for (const occasion of ["a restart", "a second restart", "a restart while zoomed in"]) {
    if (occasion.endsWith("zoomed in")) await tab.click("Zoom in")
    const before = await still_pictures(tab)
    await restart_graphics(tab)
    deepStrictEqual({ [occasion]: await pictures(tab) }, { [occasion]: before })
    await aim_and_give_up(tab)
    deepStrictEqual({ aiming: await still_pictures(tab) }, { aiming: before })
  }
}

// Between them, these screens have every kind of picture. Each is opened while the graphics are
// there and again while they're gone, and all of its canvases have to come out the same.
async function every_screen(tab) {
  const in_year_two = { ...first_lease, month: 20 }
  const after_a_sale = {
    ...in_year_two,
    entries: [...first_lease.entries, { month: 20, move: { sell: "gardener" } }],
  }

  for (const [saved, button] of [
    [{ seed: 1, month: 0, entries: [] }, "Stations"],
    [in_year_two, "Tip in the river"],
    [in_year_two, "Market"],
    [in_year_two, "Zoom in"],
    [after_a_sale, "Ledger"],
  ]) {
    await tab.open_game(saved)
    await tab.click(button)
    const before = await still_pictures(tab)
    await restart_graphics(tab)
    deepStrictEqual({ [button]: await pictures(tab) }, { [button]: before })

    await tab.open_game(saved)
    await restart_graphics(tab, () => tab.click(button))
    deepStrictEqual({ [button]: await still_pictures(tab) }, { [button]: before })
  }
}

async function while_time_runs(tab) {
  await tab.open_game(first_lease)
  await tab.click("Run")
  await restart_graphics(tab)
  await tab.click("Pause")
  const after = await still_pictures(tab)
  await tab.open_game(await tab.run(() => JSON.parse(localStorage.getItem("journal"))))
  deepStrictEqual({ running: after }, { running: await still_pictures(tab) })
}

// Each closes its own browser, even if another has failed.
const outcomes = await Promise.allSettled([the_first_day, every_screen, while_time_runs].map(with_tab))
for (const outcome of outcomes) if (outcome.status == "rejected") throw outcome.reason
