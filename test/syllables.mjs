#!/usr/bin/env node
// Looks at where each syllable's letters are drawn, which a page test can't see.
import assert from "node:assert/strict"
import { runTests, serve } from "./support/chromium.mjs"

const page = await serve()

// The width in pixels between Chromium's usual margins.
const papers = { A4: 717, Letter: 739 }

// This is 0.55rem, the least that the timeline has on a screen.
const readable = 8.8

// Each word in the matches, with its size, and whether it's on one line inside the nearest `frame`.
function findWords(selector, frame) {
  return Array.from(document.querySelectorAll(selector)).flatMap(element => {
    const text = element.textContent.trim()
    if (text === "") return []
    const range = document.createRange()
    range.selectNodeContents(element)
    const parts = Array.from(range.getClientRects()).filter(part => part.width > 0)
    const box = element.closest(frame).getBoundingClientRect()
    const isInside = part =>
      part.left > box.left - 0.5 && part.right < box.right + 0.5 && part.bottom < box.bottom + 0.5
    const isWhole = parts.every(part => isInside(part) && Math.abs(part.top - parts[0].top) < 1)
    return [{ text, isWhole, size: parseFloat(getComputedStyle(element).fontSize) }]
  })
}

async function expectWhole(browser, selector, frame, leastSize, where) {
  const words = await browser.run(findWords, selector, frame)
  assert(words.length > 0, `There are no words ${where}.`)
  for (const { text, isWhole, size } of words) {
    assert(isWhole, `"${text}" is broken or cut off ${where}.`)
    assert(size >= leastSize, `"${text}" is only ${size} pixels high ${where}.`)
  }
  return words
}

async function resize(browser, width) {
  const screen = { width, height: 800, deviceScaleFactor: 1, mobile: false }
  await browser.send("Emulation.setDeviceMetricsOverride", screen)
  await browser.run(() => new Promise(drawn => requestAnimationFrame(() => setTimeout(drawn))))
}

// As in real printing, the page is laid out on the paper while its window stays as it was.
async function expectPrinted(browser, leastSize = readable) {
  await browser.send("Emulation.setEmulatedMedia", { media: "print" })
  for (const [paper, width] of Object.entries(papers)) {
    await browser.run(width => { document.documentElement.style.width = `${width}px` }, width)
    await expectWhole(browser, ".tile", ".tile", leastSize, `on ${paper}`)
  }
  await browser.run(() => { document.documentElement.style.width = "" })
  await browser.send("Emulation.setEmulatedMedia", { media: "" })
}

// A syllable is drawn larger as it's struck, so this looks both then and afterward.
async function expectOnStage(browser, width, leastSize = 16) {
  const where = `at ${width} pixels`
  for (const time of [0, 1000]) {
    await browser.run(time => {
      const syllable = document.querySelector(".syllable")

      // Putting it back in its place starts its animation again.
      syllable.replaceWith(syllable)
      for (const animation of syllable.getAnimations()) {
        animation.pause()
        animation.currentTime = time
      }
    }, time)
    await expectWhole(browser, ".syllable, .words span", ".stage", leastSize, where)
    const scrolls = await browser.run(() => {
      const { scrollWidth, clientWidth } = document.documentElement
      return scrollWidth > clientWidth
    })
    assert(!scrolls, `The page scrolls sideways ${where}.`)
  }
  return (await browser.run(findWords, ".syllable", ".stage"))[0]
}

async function press(browser, key) {
  await browser.run(() => document.querySelector(".play").focus())
  await browser.send("Input.dispatchKeyEvent", { type: "keyDown", key, code: key })
}

// Each clip is [pulses, nadai, repeats].
async function openClips(browser, clips) {
  const lesson = {
    tala: ["clap", "little", "ring", "middle", "clap", "wave", "clap", "wave"],
    landing: { cycle: 2, beat: 0, offset: 0 },
    entries: [],
    clips: clips.map(([pulses, nadai, repeats], id) => ({ id, phrase: { pulses }, nadai, repeats })),
  }
  await browser.run(fragment => { location.hash = fragment }, "lesson=" +
    Buffer.from(JSON.stringify(lesson)).toString("base64url"))
  await browser.waitFor("Replace your lesson?")
  await browser.click("Replace")
}

// With work of her own there, every link asks, so `openClips` knows when each has opened.
async function startLesson(browser) {
  await browser.visit(page)
  await browser.click("Tala")
  await browser.click("Add a beat")
}

const spoken = ["ta", "nam", "tom", "mum", "thom", "THOM", "dheem", "tāṃ", "dhalaangu", "tharikitaa"]
const otherScripts = ["தோம்", "धिं", "ధిమ్", "том", "咚咚"]

// Every letter at its longest, some other scripts, and old syllables that a line could break in.
const letters = "abcdefghijklmnopqrstuvwxyzABCDEFGHIJKLMNOPQRSTUVWXYZ0@%ṃÆщЩண咚🥁"
const longest = [...Array.from(letters, letter => letter.repeat(10)), "mmmm\u2010mmmmm", "WWWW—WWWWW"]
const longestClips = [0, 32].map(from => [longest.slice(from, from + 32), "nine", 1])

const tests = {
  async "each tom is printed whole at 7 to a beat"(browser) {
    await browser.visit(page)
    await browser.click("7 to a beat (misra)")
    await browser.run(() => document.querySelector(".formula").click())
    await browser.waitFor("9 (6) 9 (6) 9 = 39 pulses")
    await expectPrinted(browser)
    assert.equal(await browser.run(() => document.querySelectorAll(".line").length), 6)
  },

  async "a clip's tom is printed whole at 9 to a beat"(browser) {
    await browser.visit(page)
    await browser.click("Clips")
    await browser.run(() => {
      const select = document.querySelectorAll("#clips li")[2].querySelector("select")
      select.value = "nine"
      select.dispatchEvent(new Event("change", { bubbles: true }))
    })
    await browser.waitFor("sankirna")
    await expectPrinted(browser)
  },

  async "the playhead shows all of a long syllable on a phone, and ta as large as ever"(browser) {
    await browser.visit(page)
    for (const width of [320, 360, 390]) {
      await resize(browser, width)
      assert.deepEqual(await expectOnStage(browser, width), { text: "ta", isWhole: true, size: 48 })
    }

    await browser.click("Phrases")
    await browser.click("Reword ta , din , din , na ,")
    await browser.type("Reword the phrase", "dhalaangu takadimi")
    await browser.click("Save")
    for (const width of [320, 360, 390]) {
      await resize(browser, width)
      await browser.click("Back to the start")
      assert.equal((await expectOnStage(browser, width)).text, "dhalaangu")
      await press(browser, "ArrowRight")
      assert.equal((await expectOnStage(browser, width)).text, "takadimi")
    }
  },

  async "a spoken syllable is printed whole and readable, however dense and off the beat"(browser) {
    await startLesson(browser)
    for (const syllable of [...spoken, ...otherScripts]) {
      for (const nadai of ["four", "five", "seven", "nine"]) {
        // The pause sets the slow clip off the beat, so that its tiles hang over the lines' ends.
        await openClips(browser, [[[syllable], nadai, 16], [[null], "eight", 1], [["ta"], "four", 16]])
        await expectPrinted(browser)
      }
    }
  },

  async "on the screen, a syllable that has room at a readable size isn't broken"(browser) {
    await startLesson(browser)
    for (const nadai of ["four", "seven", "nine"]) {
      await openClips(browser, [[["nam", "tom", "num"], nadai, 16]])
      for (let width = 320; width <= 1300; width += 35) {
        await resize(browser, width)
        await expectWhole(browser, ".tile", ".tile", readable, `at ${width} pixels`)
      }
    }
  },

  async "even the widest syllables are printed whole"(browser) {
    await startLesson(browser)
    await openClips(browser, longestClips)
    await expectPrinted(browser, 4)
  },

  async "the widest syllables stay in the playhead's panel, at the narrowest of each layout"(browser) {
    await startLesson(browser)
    await openClips(browser, longestClips)
    for (const width of [320, 600, 1000, 1180]) {
      await resize(browser, width)
      await browser.click("Back to the start")
      for (const syllable of longest) {
        assert.equal((await expectOnStage(browser, width, 7)).text, syllable)
        await press(browser, "ArrowRight")
      }
    }
  },
}

await runTests(tests)
