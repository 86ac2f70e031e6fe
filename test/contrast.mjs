#!/usr/bin/env node
// Reads the editor's text back from pictures of the built site.
import assert from "node:assert/strict"
import { withSite } from "./support/chromium.mjs"

// WCAG's formulas.
function luminance(color) {
  const [red, green, blue] = color
    .map(it => it / 255)
    .map(it => (it <= 0.04045 ? it / 12.92 : ((it + 0.055) / 1.055) ** 2.4))
  return 0.2126 * red + 0.7152 * green + 0.0722 * blue
}

function contrast(one, other) {
  const [a, b] = [luminance(one) + 0.05, luminance(other) + 0.05]
  return Math.max(a / b, b / a)
}

// Two tints of about the same lightness can be told apart, though their contrast is near 1.
function areDistinct(one, other) {
  return Math.hypot(...one.map((it, at) => it - other[at])) >= 20
}

function commonest(pixels) {
  const groups = [...Map.groupBy(pixels, String).values()]
  return groups.reduce((most, it) => (it.length > most.length ? it : most))[0]
}

// This runs in the page. It returns each character but the spaces, with its place in the text.
function characters() {
  const walker = document.createTreeWalker(document.querySelector(".editor code"), NodeFilter.SHOW_TEXT)
  const found = []
  for (let at = 0, node; (node = walker.nextNode()); at += node.length) {
    for (const { 0: letter, index } of node.data.matchAll(/\S/gu)) {
      const range = new Range()
      range.setStart(node, index)
      range.setEnd(node, index + letter.length)
      const isMarked = node.parentElement.matches(".is-marked")
      found.push({ letter, at: at + index, isMarked, box: range.getBoundingClientRect().toJSON() })
    }
  }

  return found
}

// A character's ground is the color behind it, and its contrast is that of its strongest pixel.
async function look(tab) {
  const pixelsIn = await tab.picture(".editor .viewer-frame")
  return (await tab.run(characters)).map(character => {
    const pixels = pixelsIn(character.box)
    const ground = commonest(pixels)
    return { ...character, ground, contrast: Math.max(...pixels.map(it => contrast(it, ground))) }
  })
}

function expectReadable(seen, where) {
  for (const { letter, at, contrast } of seen) {
    assert(contrast >= 4.5, `${where}: "${letter}" at ${at} has a contrast of ${contrast.toFixed(1)}`)
  }
}

async function write(tab, text) {
  await tab.run(() => {
    const field = document.querySelector("#editor")
    field.focus()

    // The caret would count as part of the character beside it.
    field.style.caretColor = "transparent"
  })

  await tab.press("Ctrl+a")
  await tab.type(text)
  const seen = await look(tab)
  assert.equal(seen.map(it => it.letter).join(""), text.replace(/\s/g, ""))
  return seen
}

const laptop = { width: 1366, height: 768 }
const phone = { width: 390, height: 800 }
const screens = ["light", "dark"].flatMap(scheme => [laptop, phone].map(size => ({ ...size, scheme })))

async function selectedWordCanBeRead(open) {
  const tab = await open({ ...laptop, scheme: "light" })
  const plain = await write(tab, "s1 s2 s1 s3 s3^-1 s2")
  await tab.press("Shift+Home")
  const selected = await look(tab)
  expectReadable(selected, "after Shift+Home")
  assert(selected.every(it => areDistinct(it.ground, plain[0].ground)))
  assert.equal(await tab.run(() => document.querySelectorAll(".glow").length), 6)
  await tab.close()
}

async function selectedCommentAndMistakeCanBeRead(open, screen) {
  const tab = await open(screen)
  await write(tab, "s1 s2 s1 # đúng\n= s2 s12 s2")
  await tab.press("Ctrl+a")
  const selected = await look(tab)
  expectReadable(selected, JSON.stringify(screen))
  const marked = selected.filter(it => !it.ground.every((part, at) => part === selected[0].ground[at]))
  assert.equal(marked.map(it => it.letter).join(""), "s12")
  assert(marked.every(it => areDistinct(it.ground, selected[0].ground)))
  await tab.close()
}

// Every notation, with comments and mistakes. Each line fits a phone, so all of it is in the picture.
const lines = [
  "(s1 s2')^3 * s3^-1",
  "= σ₁σ₂⁻¹ # Bài 1: đúng",
  "~ \\sigma_1^{-1} e",
  "[1, -2, 12, 3]",
  "# Liên kết Hopf",
  "s1 oops s2 # why?",
  "s3 s99",
]

// The same numbers come on every run.
let seed = 1
function below(limit) {
  seed = (seed * 48271) % 2147483647
  return seed % limit
}

function expectRightLook(plain, seen, isSelected, where) {
  expectReadable(seen, where)
  for (const [nth, character] of seen.entries()) {
    const which = `${where}: "${character.letter}" at ${character.at}`
    if (isSelected(character.at)) {
      assert(areDistinct(character.ground, plain[nth].ground), `${which} doesn't look selected`)
    } else {
      assert.deepEqual(character.ground, plain[nth].ground, `${which} looks selected`)
    }

    const unmarked = seen.filter(it => !it.isMarked && isSelected(it.at) === isSelected(character.at))
    const standsOut = unmarked.every(it => areDistinct(it.ground, character.ground))
    assert(standsOut || !character.isMarked, `${which} has lost its mark`)
  }
}

async function whateverIsSelectedCanBeRead(open, screen) {
  // On a coarser screen a "⁻" is thinner than a pixel, so no pixel has its color.
  const tab = await open({ ...screen, scale: 2 })
  for (const first of lines.keys()) {
    const text = [0, 1, 2].map(it => lines[(first + it) % lines.length]).join("\n")
    const plain = await write(tab, text)
    expectRightLook(plain, plain, _ => false, JSON.stringify({ ...screen, text }))
    const drawn = () => [below(text.length), below(text.length)].sort((a, b) => a - b)
    for (const range of [[0, text.length], drawn(), drawn()]) {
      await tab.run(range => document.querySelector("#editor").setSelectionRange(...range), range)
      const isSelected = at => range[0] <= at && at < range[1]
      expectRightLook(plain, await look(tab), isSelected, JSON.stringify({ ...screen, text, range }))
    }
  }

  await tab.close()
}

await withSite(async open => {
  for (const screen of screens) await whateverIsSelectedCanBeRead(open, screen)
  await selectedWordCanBeRead(open)
  for (const screen of screens) await selectedCommentAndMistakeCanBeRead(open, screen)
})
