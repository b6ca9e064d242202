#!/usr/bin/env node
// The page fits its window, with the browser's font at any size from 16 to 24 pixels.
import { equal } from "node:assert"
import { withChromium } from "./support/chromium.mjs"

// The largest goes first, while a notice is still showing.
const fonts = [24, 20, 16]

// Phones, one of them on its side, the narrowest window of each layout, and a laptop.
const windows = [[320, 568], [360, 740], [390, 844], [480, 800], [568, 320], [641, 600], [1021, 600], [1280, 720]]

const hatchBoth = ["Aster", "Basil", "Pair them", "Move to a jar: Aster's eggs", "Move to a jar: Basil's eggs", "Next week"]
const liftFour = [...hatchBoth, "Feed 0/2: jar 1", "Feed 1/2: jar 1", "Next week", ...Array(4).fill("Lift one out: jar 1")]

// Each kind of entry at its longest, and the presses that open it. A hatching brings a notice too.
const entries = {
  "a snail's blot": ["I keep the chart", "Aster", "Has two Ls"],
  "a snail's clues": [...hatchBoth, "Aster"],
  "a snail's ink and blot": ["I keep the chart", ...hatchBoth, "Aster", "Has an R", "Has an L", "Release", "Has two Ls"],
  "a clutch's ink and blot": ["I keep the chart", "Otto's clutch…", "All have an L", "All have two Ls"],
  "a clutch in its jar": ["I keep the chart", ...liftFour, "Aster's clutch…", "All have an R"],
}

// The widest that each part of the page gets, and the week to show it in.
const pages = {
  "the longest title, and the warning": [1000, "Tanks:…", "Start: Four grandparents", "Elm", "Release", "Fern", "Release", "Gorse", "Release", "Hazel", "Release"],
  "a full tank and full jars": [20, ...liftFour, "Dill", "Elm", "Pair them", "Move to a jar: Dill's eggs", "Move to a jar: Elm's eggs", "Fern", "Gorse", "Pair them"],
}

// This runs in the page, and lists what's wrong.
function notebookFaults({ width }) {
  const faults = []
  const boxOf = it => it.getBoundingClientRect()
  const holds = (outer, inner) => outer.left - 0.5 <= inner.left && inner.right <= outer.right + 0.5
    && outer.top - 0.5 <= inner.top && inner.bottom <= outer.bottom + 0.5

  const frame = boxOf(document.querySelector(".zoomable-frame"))
  if (frame.height < 160) faults.push(`the chart's frame is ${frame.height} pixels high`)
  if (!holds(boxOf(document.querySelector(".open-page")), frame)) faults.push("the chart's frame is cut off")
  if (!holds(frame, boxOf(document.querySelector(".opener[aria-current=true]")))) {
    faults.push("the entry's snail or tag isn't in the frame")
  }

  const notebook = document.querySelector(".notebook")
  if (boxOf(notebook).right > width) faults.push("the notebook runs off the window")
  const controls = [...notebook.querySelectorAll(":is(.entry, .chart) :is(button, label)")]
  const texts = document.createTreeWalker(notebook, NodeFilter.SHOW_TEXT)
  const taken = controls.map(it => ({ owner: it, box: boxOf(it) }))
  while (texts.nextNode()) {
    const [text, range] = [texts.currentNode, new Range()]
    if (!text.parentElement.closest(".entry, .blot, .legend")) continue
    range.selectNode(text)
    for (const box of range.getClientRects()) {
      // A line's box is taller than its letters, so it's the middle of the line that counts.
      const middle = box.top + box.height / 2
      const isCovered = taken.some(({ owner, box: other }) => !owner.contains(text)
        && other.left + 1 < box.right && box.left < other.right - 1 && other.top < middle && middle < other.bottom)
      if (isCovered || !holds(boxOf(notebook), box)) faults.push(`“${range}” is covered or cut off`)
      taken.push({ owner: text, box })
    }
  }

  for (const control of controls) {
    control.scrollIntoView({ block: "end", behavior: "instant" })
    const box = boxOf(control)
    const isOnTop = [box.left + 6, box.right - 6]
      .every(x => control.contains(document.elementFromPoint(x, box.top + box.height / 2)))
    if (!holds(boxOf(notebook), box) || !isOnTop) faults.push(`${control.ariaLabel ?? control.textContent} can't be pressed`)
  }

  if (notebook.scrollTop > 0 || notebook.scrollLeft > 0) faults.push("the notebook hides some of itself")
  return faults
}

// So does this. Once the page is scrolled, the list of tanks may have gone altogether.
function pageFaults({ width, height }) {
  const faults = []
  const { scrollWidth, scrollHeight } = document.documentElement
  if (scrollWidth > width) faults.push(`the page is ${scrollWidth} pixels wide`)
  const dialog = document.querySelector("dialog[open]")
  if (dialog?.scrollWidth > dialog?.clientWidth) faults.push("the dialog scrolls sideways")
  for (const button of document.querySelectorAll(":is(.note, .soil, .care) button")) {
    const [box, part] = [button, button.closest("section")].map(it => it.getBoundingClientRect())
    if (box.left < part.left || part.right < box.right || button.scrollWidth > button.clientWidth) {
      faults.push(`${button.ariaLabel ?? button.textContent} is cut off`)
    }
  }

  for (const top of [0, scrollHeight]) {
    scrollTo({ top, behavior: "instant" })
    const notices = [...document.querySelectorAll(".toast")].map(it => it.getBoundingClientRect())
    for (const button of document.querySelectorAll(".chooser, .calendar button")) {
      const box = button.getBoundingClientRect()
      if (top > 0 && button.matches(".chooser") && box.bottom <= 0) continue
      const isWhole = 0 <= box.left && box.right <= width && 0 <= box.top && box.bottom <= height
        && button.scrollWidth <= button.clientWidth && button.scrollHeight <= button.clientHeight
        && !notices.some(it => it.left < box.right && box.left < it.right && it.top < box.bottom && box.top < it.bottom)
      if (!isWhole) faults.push(`${button.ariaLabel ?? button.textContent} isn't whole${top > 0 ? " once scrolled" : ""}`)
    }
  }

  return faults
}

// Goes straight to a week, in a game that has been saved.
async function skipTo(tab, week) {
  await tab.run(week => {
    localStorage.game = JSON.stringify({ ...JSON.parse(localStorage.game), week })
  }, week)

  await tab.load()
  equal(await tab.run(() => document.querySelector(".week").textContent), `Week ${week}`)
}

async function check(tab, title, findFaults) {
  const { font, width, height, isTouch } = tab.screen
  for (const fault of await tab.run(findFaults, tab.screen)) {
    console.error(`${title}, ${width} by ${height}${isTouch ? ", touch" : ""}, font ${font}: ${fault}`)
    process.exitCode = 1
  }
}

async function checkEverywhere(tab, title, ...finders) {
  const { isTouch } = tab.screen
  for (const font of fonts) {
    for (const [width, height] of windows) {
      await tab.show({ font, width, height, isTouch })
      for (const findFaults of finders) await check(tab, title, findFaults)
    }
  }
}

async function checkSmallPhone(open) {
  for (const font of [16, 24]) {
    const tab = await open({ font, width: 320, height: 568, isTouch: true })
    await check(tab, "week 1", pageFaults)
    await tab.press("Next week")
    await skipTo(tab, 20)
    await check(tab, "week 20", pageFaults)
    await tab.close()
  }
}

async function checkEntries(open, isTouch) {
  for (const [title, steps] of Object.entries(entries)) {
    const tab = await open({ font: 24, width: 320, height: 568, isTouch })
    await tab.press(...steps)
    await checkEverywhere(tab, title, notebookFaults, pageFaults)
    await tab.close()
  }
}

async function checkPages(open, isTouch) {
  for (const [title, [week, ...steps]] of Object.entries(pages)) {
    const tab = await open({ font: 24, width: 320, height: 568, isTouch })
    await tab.press(...steps)
    await skipTo(tab, week)
    await checkEverywhere(tab, title, pageFaults)
    await tab.press("Tanks:…")
    await checkEverywhere(tab, `${title}, under the list of tanks`, pageFaults)
    await tab.close()
  }
}

await withChromium(open => Promise.all([
  checkSmallPhone(open),
  ...[true, false].flatMap(isTouch => [checkEntries(open, isTouch), checkPages(open, isTouch)]),
]))
