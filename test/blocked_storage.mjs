#!/usr/bin/env node
// One device, before, during and after Chromium's own setting that blocks sites from saving data.
import assert from "node:assert/strict"
import { mkdtempSync, rmSync } from "node:fs"
import { tmpdir } from "node:os"
import { join } from "node:path"
import { withTab } from "./chromium.mjs"

const allowed = {}
const blocked = { profile: { default_content_setting_values: { cookies: 2 } } }

const warning = /What's saved on this device couldn't be read.*changes won't be kept/
const unread = "couldn't be read"
const nobody = "Nobody has started the drill on this device yet."
const noMistakes = "No word has been misunderstood yet."

// Enrolls a worker, who does six scenes right. Those ask for one or two pipes or buckets.
async function playSixScenes(tab, name) {
  await tab.field("Your name", name)
  await tab.press("Start")
  for (let scene = 0; scene < 6; scene++) {
    await tab.see("Check")
    const order =
      await tab.until(() => !document.querySelector("h1 .blank") && document.querySelector("h1").innerText)
    const thing = /pipe/i.test(order) ? "pipe" : "bucket"
    const pile = await tab.until(it => document.querySelector(`.pile[aria-label$=${it}]`).ariaLabel, thing)
    for (let piece = /two/i.test(order) ? 2 : 1; piece > 0; piece--) {
      await tab.press(pile)
      await tab.press("on the mat")
    }

    await tab.press("Check")
    await tab.see("Good job!")
    await tab.press("Next")
  }
}

async function openTagalog(tab) {
  await tab.press("Hints")
  await tab.field("Language", "Tagalog")
  await tab.see("Tagalog: 29 of 29 hints")
}

// Runs `steps`, and expects none of the `untruths` to show at any moment, even while a page loads.
function never(untruths, steps) {
  function watch() {
    window.shown = new Set()
    new MutationObserver(() => shown.add(document.body?.textContent))
      .observe(document, { subtree: true, childList: true, characterData: true })
  }

  return async tab => {
    async function expectNoneShown() {
      const shown = (await tab.until(() => [...window.shown ?? []])).join("\n")
      assert.deepEqual(untruths.filter(untruth => shown.includes(untruth)), [])
    }

    await tab.send("Page.enable")
    await tab.send("Page.addScriptToEvaluateOnNewDocument", { source: `(${watch})()` })
    await steps({ ...tab, visit: address => expectNoneShown().then(() => tab.visit(address)) })
    await expectNoneShown()
  }
}

async function newDevice(tab) {
  await tab.visit("/?screen=office")
  await tab.see(nobody)
  await tab.see(noMistakes)
  await openTagalog(tab)
  await tab.field("one", "ISA")
  await tab.press("The drill")
  await playSixScenes(tab, "Jomar")
}

async function whileBlocked(tab) {
  await tab.visit("/")
  await tab.until(() => document.querySelector("form button:enabled") != null)
  assert.match(await tab.see("Your name"), warning)

  await tab.visit("/?screen=office")
  assert.match(await tab.see(unread), warning)
  await openTagalog(tab)
  assert.match(await tab.see("Tagalog"), warning)
  await tab.field("one", "uno")

  await tab.press("The drill")
  await playSixScenes(tab, "Bilal")
  await tab.press("Change worker")
  assert.match(await tab.see("New here?"), warning)
}

async function afterwards(tab) {
  await tab.visit("/?screen=office")
  await tab.see("Jomar")
  const rows = await tab.until(() =>
    [...document.querySelectorAll("tbody tr")].map(row => [0, 2].map(at => row.cells[at].innerText)))
  assert.deepEqual(rows, [["Jomar", "6"]])
  await openTagalog(tab)
  assert.equal(await tab.field("one"), "ISA")
}

const device = mkdtempSync(join(tmpdir(), "site-words-"))
try {
  await withTab(device, allowed, never([unread], newDevice))
  await withTab(device, blocked, never([nobody, noMistakes, "saved as you type"], whileBlocked))
  await withTab(device, allowed, never([unread, nobody], afterwards))
} finally {
  rmSync(device, { recursive: true, force: true, maxRetries: 5 })
}
