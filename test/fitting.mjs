#!/usr/bin/env node
// The page fits its window, with the browser's font at any size from 16 to 24 pixels.
import { withChromium } from "./support/chromium.mjs"

const hatchBoth = ["Aster", "Basil", "Pair them", "Move to a jar: Aster's eggs", "Move to a jar: Basil's eggs", "Next week"]
const blotAster = ["I keep the chart", "Aster", "Has two Ls"]

// This runs in the page, and lists what's wrong.
function notebookFaults({ width }) {
  const faults = []
  const boxOf = it => it.getBoundingClientRect()
  const holds = (outer, inner) => outer.left - 0.5 <= inner.left && inner.right <= outer.right + 0.5
    && outer.top - 0.5 <= inner.top && inner.bottom <= outer.bottom + 0.5

  const frame = boxOf(document.querySelector(".zoomable-frame"))
  if (frame.height < 160) faults.push(`the chart's frame is ${frame.height} pixels high`)
  if (!holds(boxOf(document.querySelector(".open-leaf")), frame)) faults.push("the chart's frame is cut off")
  if (!holds(frame, boxOf(document.querySelector(".opener[aria-current=true]")))) {
    faults.push("the entry's snail or tag isn't in the frame")
  }

  const notebook = document.querySelector(".notebook")
  if (boxOf(notebook).right > width) faults.push("the notebook runs off the window")
  const texts = document.createTreeWalker(notebook, NodeFilter.SHOW_TEXT)
  while (texts.nextNode()) {
    if (!texts.currentNode.parentElement.closest(".entry, .blot")?.checkVisibility()) continue
    const range = new Range()
    range.selectNode(texts.currentNode)
    if (boxOf(range).width > 0 && !holds(boxOf(notebook), boxOf(range))) faults.push(`“${range}” is cut off`)
  }

  for (const control of notebook.querySelectorAll(":is(.entry, .chart) :is(button, label)")) {
    control.scrollIntoView({ block: "end", behavior: "instant" })
    const box = boxOf(control)
    const isOnTop = [box.left + 6, box.right - 6]
      .every(x => control.contains(document.elementFromPoint(x, box.top + box.height / 2)))
    if (!holds(boxOf(notebook), box) || !isOnTop) faults.push(`${control.ariaLabel ?? control.textContent} can't be pressed`)
  }

  if (notebook.scrollTop > 0 || notebook.scrollLeft > 0) faults.push("the notebook hides some of itself")
  return faults
}

async function check(tab, title, findFaults) {
  const { font, width, height, isTouch } = tab.screen
  for (const fault of await tab.run(findFaults, tab.screen)) {
    console.error(`${title}, at ${width} by ${height}${isTouch ? " by touch" : ""} with a ${font} pixel font: ${fault}`)
    process.exitCode = 1
  }
}

await withChromium(async open => {
  for (const [title, steps, width, height] of [
    ["Aster's blot", blotAster, 390, 844],
    ["Aster's blot", blotAster, 320, 568],
    ["Aster's blot", blotAster, 1280, 720],
    ["Aster's clues", [...hatchBoth, "Aster"], 360, 740],
  ]) {
    const tab = await open({ font: 24, width, height, isTouch: width < 1000 })
    await tab.press(...steps)
    await check(tab, title, notebookFaults)
    await tab.close()
  }
})
