#!/usr/bin/env node
// Kills the browser soon after an edit, and opens a link as the first visit after that.
import assert from "node:assert/strict"
import { setTimeout as sleep } from "node:timers/promises"
import { runTests, serve, withBrowser } from "./support/chromium.mjs"

const page = await serve()
const question = "Replace your lesson?"
const adi = "5 (3) 7 (3) 9 = 27 pulses"
const rupaka = "5 (2) 5 (2) 5 = 19 pulses"
const rupakaExample = "Rupaka: three fives, on the clap"

const rupakaLink = await withBrowser(async browser => {
  await browser.visit(page)
  await browser.click("Lessons")
  await browser.click(rupakaExample)
  await browser.waitFor(rupaka)
  await browser.run(() => { navigator.clipboard.writeText = async text => { window.copied = text } })
  await browser.click("Copy link")
  await browser.waitFor("Link copied")
  return browser.run(() => window.copied)
})

// A read waits for the writes before it. This keeps a busy machine from losing the edit altogether.
async function finishWrites() {
  for (const { name } of await indexedDB.databases()) {
    const database = await new Promise(resolve => {
      indexedDB.open(name).onsuccess = event => resolve(event.target.result)
    })
    await new Promise(resolve => {
      database.transaction(database.objectStoreNames).oncomplete = resolve
    })
  }
}

// The database that the page opens first, which holds what the crash took, is slow to answer.
function slowDisk(delay) {
  const open = indexedDB.open
  indexedDB.open = (...args) => {
    indexedDB.open = open
    const request = indexedDB.open(...args)
    const holdBack = event => {
      event.stopImmediatePropagation()
      setTimeout(() => request.dispatchEvent(new Event("success")), delay)
    }
    request.addEventListener("success", holdBack, { once: true })
    return request
  }
}

async function slowDown(browser, delay) {
  await browser.send("Page.enable")
  await browser.send("Page.addScriptToEvaluateOnNewDocument", { source: `(${slowDisk})(${delay})` })
}

async function addWorkAndCrash(browser, seconds) {
  await browser.click("Phrases")
  await browser.type("New phrase", "my own work")
  await browser.click("Add phrase")
  await sleep(seconds * 1000)
  await browser.run(finishWrites)
  await browser.kill()
  await browser.start()
}

async function expectOwnWork(browser, ending) {
  await browser.click("Phrases")
  await browser.waitFor("my own work")
  assert(await browser.shows(ending))
}

async function expectQuestion(browser, ending) {
  await browser.visit(rupakaLink)
  await browser.waitFor(question)
  await browser.click("Replace")
  await browser.waitFor(rupaka)
  await browser.click("Undo")
  await expectOwnWork(browser, ending)
  await browser.click("Redo")
  await browser.visit(page)
  await browser.click("Phrases")
  await browser.waitFor("ta ki ta")
  assert(await browser.shows(rupaka) && !(await browser.shows("my own work")))
}

const tests = {
  async "a new browser opens the link with no question"(browser) {
    await browser.visit(rupakaLink)
    await browser.waitFor(rupaka)
    assert(!(await browser.shows(question)))
  },

  async "Cancel leaves the work from a second before the crash"(browser) {
    await browser.visit(page)
    await addWorkAndCrash(browser, 1)
    await browser.visit(rupakaLink)
    await browser.waitFor(question)
    await browser.click("Cancel")
    await expectOwnWork(browser, adi)
  },

  async "it asks when the save that outlasted the crash is the link's own lesson"(browser) {
    await browser.visit(rupakaLink)
    await browser.waitFor(rupaka)
    await browser.quit()
    await browser.start()
    await browser.visit(page)
    await addWorkAndCrash(browser, 1)
    await expectQuestion(browser, rupaka)
  },

  async "it asks however long the work takes to come back"(browser) {
    await browser.visit(page)
    await addWorkAndCrash(browser, 1)
    await slowDown(browser, 2000)
    await expectQuestion(browser, adi)
  },

  async "it asks even if the work never comes back"(browser) {
    await slowDown(browser, 600_000)
    await browser.visit(rupakaLink)
    await browser.waitFor(question)
    await browser.click("Replace")
    await browser.waitFor(rupaka)
  },

  async "the link stays in the address until then, so that a reload doesn't drop it"(browser) {
    await slowDown(browser, 600_000)
    await browser.visit(rupakaLink)
    await sleep(500)
    assert(await browser.run(link => location.href === link, rupakaLink), "The link has gone.")
  },

  async "an example that's picked before the work is back asks too"(browser) {
    await browser.visit(page)
    await addWorkAndCrash(browser, 1)
    await slowDown(browser, 2000)
    await browser.visit(page)
    await browser.click("Lessons")
    await browser.click(rupakaExample)
    await browser.waitFor(question)
  },
}

for (const seconds of [2, 3]) {
  tests[`Replace can be undone, and outlasts a reload, ${seconds} s before the crash`] = async browser => {
    await browser.visit(page)
    await addWorkAndCrash(browser, seconds)
    await expectQuestion(browser, adi)
  }
}

await runTests(tests)
