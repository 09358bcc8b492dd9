#!/usr/bin/env node
// Kills the browser soon after an edit, and opens a link as the first visit after that.
import assert from "node:assert/strict"
import { setTimeout as sleep } from "node:timers/promises"
import { serve, withBrowser } from "./support/chromium.mjs"

const page = await serve()
const question = "Replace your lesson?"
const adi = "5 (3) 7 (3) 9 = 27 pulses"
const rupaka = "5 (2) 5 (2) 5 = 19 pulses"
const rupakaExample = "Rupaka: three fives, on the clap"

const rupakaLink = await withBrowser(async browser => {
  await browser.visit(page)
  await browser.click("Lessons")
  await browser.click(rupakaExample)
  await browser.waitFor(rupaka)
  await browser.run(() => { navigator.clipboard.writeText = async text => { window.copied = text } })
  await browser.click("Copy link")
  await browser.waitFor("Link copied")
  return browser.run(() => window.copied)
})

// A read waits for the writes before it. This keeps a busy machine from losing the edit altogether.
async function finishWrites() {
  for (const { name } of await indexedDB.databases()) {
    const database = await new Promise(resolve => {
      indexedDB.open(name).onsuccess = event => resolve(event.target.result)
    })
    await new Promise(resolve => {
      database.transaction(database.objectStoreNames).oncomplete = resolve
    })
  }
}

async function addWorkAndCrash(browser, seconds) {
  await browser.click("Phrases")
  await browser.type("New phrase", "my own work")
  await browser.click("Add phrase")
  await sleep(seconds * 1000)
  await browser.run(finishWrites)
  await browser.kill()
  await browser.start()
}

async function expectOwnWork(browser, ending) {
  await browser.click("Phrases")
  await browser.waitFor("my own work")
  assert(await browser.shows(ending))
}

async function expectQuestion(browser, ending) {
  await browser.visit(rupakaLink)
  await browser.waitFor(question)
  await browser.click("Replace")
  await browser.waitFor(rupaka)
  await browser.click("Undo")
  await expectOwnWork(browser, ending)
  await browser.click("Redo")
  await browser.visit(page)
  await browser.click("Phrases")
  await browser.waitFor("ta ki ta")
  assert(await browser.shows(rupaka) && !(await browser.shows("my own work")))
}

const tests = {
  async "a new browser opens the link with no question"(browser) {
    await browser.visit(rupakaLink)
    await browser.waitFor(rupaka)
    assert(!(await browser.shows(question)))
  },

  async "Cancel leaves the work from a second before the crash"(browser) {
    await browser.visit(page)
    await addWorkAndCrash(browser, 1)
    await browser.visit(rupakaLink)
    await browser.waitFor(question)
    await browser.click("Cancel")
    await expectOwnWork(browser, adi)
  },
}

for (const seconds of [2, 3]) {
  tests[`Replace can be undone, and outlasts a reload, ${seconds} s before the crash`] = async browser => {
    await browser.visit(page)
    await addWorkAndCrash(browser, seconds)
    await expectQuestion(browser, adi)
  }
}

for (const [title, test] of Object.entries(tests)) {
  await withBrowser(test).catch(error => {
    console.error(`failed: ${title}: ${error.message}`)
    process.exitCode = 1
  })
}
