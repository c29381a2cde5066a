#!/usr/bin/env node
// What a page test's browser can't show. With a word, it runs just the checks that have it.
//
//     stet build && slow/real_browser.mjs site/tmp/site [WORD]
import assert from "node:assert/strict"
import { setTimeout as sleep } from "node:timers/promises"
import { launch } from "./chromium.mjs"

const [site, word = ""] = process.argv.slice(2)
const browser = await launch(site)

async function check(title, steps) {
  if (!title.includes(word)) return
  try {
    await steps()
    console.log(`passed: ${title}`)
  } catch (error) {
    console.log(`FAILED: ${title}\n${error.message}`)
    process.exitCode = 1
  }
  await browser.closeWindows()
}

// Chaos rules Aurel, Thalis and Nerea, and earns 31 a second. The siege begins at second 300.
function rainyGame(now, force) {
  const child = (name, domains, first, second) => ({ name, domains, parents: { first, second } })
  const members = [
    { name: "Earth", domains: ["earth"] },
    { name: "Night", domains: ["night"] },
    child("Aurel", ["sky", "earth", "night"], 0, 1),
    child("Thalis", ["sea", "earth", "sky"], 0, 2),
    child("Nerea", ["rain", "sky", "sea"], 2, 3),
  ]
  const standing = now < 300 ? "secure" : { besieged: ["sea", 330 - now] }
  return { reign: { ruler: "Chaos", world: { family: { members, founder_count: 2 }, now }, force, standing } }
}

for (const means of ["clicks", "taps"]) {
  await check(`in a run of ${means}, the first that can pay holds the feast`, async () => {
    const window = await browser.open(rainyGame(322, 200))
    const point = await window.middleOf(".answers button")
    for (let count = 1, canPay = false; !canPay; count++) {
      await sleep(200)
      canPay = (await window.saved()).reign.force >= 310 || !await window.text(".siege")
      await (means === "taps" ? window.tapAt(point) : window.clickAt(point, Math.min(count, 3)))
    }
    await sleep(100)
    const { world, force } = (await window.saved()).reign
    assert.deepEqual(world.feasts, [{ house: "sea", at: 326 }])
    assert.equal(force, 14 + 31 * (world.now - 326))
  })
}

// The browser freezes the page that was left, and thaws it, unless that's `isLoadedAfresh`.
async function goAwayAndBack(window, milliseconds, isLoadedAfresh) {
  await window.run(`window.isThawed = true; ${isLoadedAfresh ? `addEventListener("unload", () => {})` : ""}`)
  await window.visit(browser.anotherSite, "body > p")
  await sleep(milliseconds)
  await window.run("history.back()")
  await window.until("#force")
  assert.equal(await window.run("window.isThawed ?? false"), !isLoadedAfresh)
}

for (const isLoadedAfresh of [false, true]) {
  for (const [second, away] of [[328, 2], [310, 1], [310, 2], [310, 3]]) {
    const page = isLoadedAfresh ? "a fresh page" : "a thawed page"
    await check(`Back to ${page} after ${away}s away, at second ${second}, finds the siege as it was`, async () => {
      const window = await browser.open(rainyGame(second - 1, 0))
      await window.until(".siege", `You fall in ${330 - second}s`)
      await goAwayAndBack(window, away * 1000, isLoadedAfresh)
      await sleep(400)
      assert.match(await window.text(".siege"), new RegExp(`You fall in ${330 - second}s`))
      assert.equal(await window.text("#force"), `${31 + Math.floor(31 * away / 4)}`)
      await window.until(".siege", `You fall in ${329 - second}s`)
    })
  }
}

const press = (window, selector) => window.run(`document.querySelector("${selector}").click()`)

// Code that keeps a window from hearing anything, as drawing a large family does.
const busyFor = milliseconds => `for (const end = Date.now() + ${milliseconds}; Date.now() < end;);`

// A save takes a moment to reach another window. This makes the moment long enough to aim at.
const delaySaves = (window, milliseconds) => window.run(`{
  const save = Storage.prototype.setItem
  Storage.prototype.setItem = function (key, text) {
    if (key === "children-of-chaos") { ${busyFor(milliseconds)} }
    save.call(this, key, text)
  }
}`)

async function reload(window) {
  await window.run("document.body.remove()")
  await window.send("Page.reload")
  await window.until("#force")
}

await check("two windows keep a gift, and its taking back, made just as a second turns", async () => {
  const windows = [await browser.open(rainyGame(10, 0)), await browser.open()]
  const [playing, other] = windows
  const openGifts = window => press(window, "[aria-label='Gifts for the House of the Sea']")
  for (const window of windows) await openGifts(window)

  for (const [move, gifts] of [["Give Rain to Nerea", "Rainholds it"], ["Take back Rain from Nerea", ""]]) {
    await delaySaves(other, 600)
    await playing.run(`new Promise(turned => new MutationObserver(turned).observe(
      document.querySelector("#force"), { subtree: true, childList: true, characterData: true }))`)
    await playing.run(`${busyFor(1300)} document.querySelector("[aria-label='${move}']").click()`)
    await sleep(5000)
    for (const window of windows) assert.equal(await window.text(".offer.held"), gifts)
    for (const window of windows) await reload(window)
    for (const window of windows) await openGifts(window)
    for (const window of windows) assert.equal(await window.text(".offer.held"), gifts)
  }
})

// Whatever happens to the windows, the force has to be 31 for each second and 7 for each stir.
for (const count of [2, 3]) {
  await check(`${count} windows that act at random lose no stir, and play each second once`, async () => {
    const windows = [await browser.open(rainyGame(0, 0))]
    while (windows.length < count) windows.push(await browser.open())
    const began = Date.now() - 1000 * (await windows[0].saved()).reign.world.now

    let seed = count, stirs = 0
    const below = limit => (seed = seed * 48271 % 2147483647) % limit
    const stir = window => (stirs++, press(window, "[aria-label='Stir the void']"))

    // A stir that's waiting for its window's turn hasn't been shown, and a reload would drop it.
    async function settle() {
      const isBalanced = ({ reign }) => reign.force === 31 * reign.world.now + 7 * stirs
      for (let tries = 0; tries < 50 && !isBalanced(await windows[0].saved()); tries++) await sleep(100)
      await sleep(200)
    }

    while (Date.now() < began + 40_000) {
      const window = windows[below(count)], draw = below(100)
      if (draw < 60) await stir(window)
      else if (draw < 85) await Promise.all(windows.map(stir))
      else if (draw < 92) await Promise.all([window.run(busyFor(below(400))), ...windows.map(stir)])
      else if (draw < 96) await delaySaves(window, below(30))
      else if (draw < 98) await settle().then(() => reload(window))
      else for (const button of [".spines > button", ".guide .primary"]) await press(window, button)
      await sleep(below(3) * below(40))
    }

    await settle()
    for (const window of windows) {
      const { world, force } = (await window.saved()).reign
      assert.equal(force, 31 * world.now + 7 * stirs, `${force} force after ${world.now}s and ${stirs} stirs`)
      assert.ok(Math.abs(Date.now() - began - 1000 * world.now) < 2000, `${world.now}s were played`)
    }
  })
}

const mishaps = {
  closes: window => window.send("Page.close"),
  crashes: window => void window.send("Page.crash").catch(() => {}),
  "is paused": window => press(window, ".spines > button"),
  "goes to another site": window => window.visit(browser.anotherSite, "body > p"),
}

for (const [mishap, befall] of Object.entries(mishaps)) {
  for (const whose of ["it's its turn", "it's waiting"]) {
    await check(`if one window ${mishap} while ${whose}, the other plays on`, async () => {
      const [first, second] = [await browser.open(rainyGame(0, 0)), await browser.open()]
      await press(whose === "it's its turn" ? first : second, "[aria-label='Stir the void']")
      await sleep(200)
      await befall(first)
      await sleep(200)
      const third = await browser.open()
      for (const window of [third, second]) await press(window, "[aria-label='Stir the void']")
      await sleep(3000)
      const { world, force } = (await second.saved()).reign
      assert.ok(world.now >= 3)
      assert.equal(force, 31 * world.now + 7 * 3)
      const { held, pending } = await second.run("navigator.locks.query()")
      assert.deepEqual([held.length, pending.length], [1, 1])
    })
  }
}

const hindrances = {
  "has no lock": "delete Navigator.prototype.locks",
  "refuses its lock": "LockManager.prototype.query = () => Promise.reject(new DOMException('No', 'SecurityError'))",
}

for (const [hindrance, code] of Object.entries(hindrances)) {
  await check(`a window still plays in a browser that ${hindrance}`, async () => {
    const window = await browser.open(rainyGame(0, 0))
    await window.send("Page.enable")
    await window.send("Page.addScriptToEvaluateOnNewDocument", { source: code })
    await reload(window)
    await press(window, "[aria-label='Stir the void']")
    await sleep(2500)
    const { world, force } = (await window.saved()).reign
    assert.ok(world.now >= 2 && force >= 31 * world.now + 7)
  })
}

await browser.quit()
