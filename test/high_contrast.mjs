#!/usr/bin/env node
// What can be read in high contrast. It goes by the pixels on the screen, whatever the styles say.
import { expect, inChromium } from './chromium.mjs'

// As WCAG defines them.
function luminance(color) {
  const [r, g, b] = color.map(n => n / 255).map(n => n <= 0.04045 ? n / 12.92 : ((n + 0.055) / 1.055) ** 2.4)
  return 0.2126 * r + 0.7152 * g + 0.0722 * b
}

function contrast(a, b) {
  const [dark, light] = [luminance(a), luminance(b)].sort((x, y) => x - y)
  return (light + 0.05) / (dark + 0.05)
}

// The ground is the commonest color in a box, and the ink is the one that's furthest from it.
function measure(pixels) {
  const counts = new Map()
  for (const pixel of pixels) counts.set(`${pixel}`, (counts.get(`${pixel}`) ?? 0) + 1)
  const colors = [...counts].sort((a, b) => b[1] - a[1]).map(([color]) => color.split(',').map(Number))
  return { ground: colors[0], ratio: Math.max(...colors.map(color => contrast(color, colors[0]))) }
}

// Each line of text in these elements, as the latest picture has it.
async function readings(tab, selector) {
  const lines = await tab.run(selector => [...document.querySelectorAll(selector)].flatMap(element => {
    const walker = document.createTreeWalker(element, NodeFilter.SHOW_TEXT), lines = []
    while (walker.nextNode()) {
      const text = walker.currentNode.data.trim(), range = new Range()
      range.selectNodeContents(walker.currentNode)
      for (const { x, y, width, height } of text ? range.getClientRects() : []) {
        // A line may hold only the space beside a word. The margins leave out nearby borders.
        if (width > 5) lines.push({ text, pixels: pixelsIn({ x: x + 1, y: y + 2, width: width - 2, height: height - 4 }) })
      }
    }

    return lines
  }), selector)
  return lines.map(({ text, pixels }) => ({ text, ...measure(pixels) }))
}

async function expectReadable(tab, theme, selector, texts) {
  const lines = await readings(tab, selector)
  for (const text of texts) expect(lines.some(line => line.text === text), `${selector} lacks "${text}"`)
  for (const { text, ratio } of lines) {
    expect(ratio >= 4.5, `${theme}: "${text}" in ${selector} has a contrast of ${ratio.toFixed(1)}`)
  }

  return lines
}

const [row, entry] = ['.card-row[aria-pressed=true]', '.entry[aria-pressed=true]']

async function checkFirstCove(tab, theme) {
  await tab.takePicture()
  const texts = ['E', '>', '½A', '0 to 4', '0 to 2']
  await expectReadable(tab, theme, row, texts)
  await expectReadable(tab, theme, entry, [...texts, 'Day 2, turn 1'])

  // These are on bare sand, in the beach's own units: the solid line, and then the dashed one.
  for (const [x, y] of [[100, 112], [15, 185]]) {
    const { ratio } = measure(await tab.run((x, y) => {
      const point = new DOMPoint(x, y).matrixTransform(document.querySelector('.scene > svg').getScreenCTM())
      return pixelsIn({ x: point.x - 4, y: point.y - 4, width: 8, height: 8 })
    }, x, y))
    expect(ratio >= 3, `${theme}: the line at ${x}, ${y} has a contrast of ${ratio.toFixed(1)}`)
  }

  for (const target of ['.day:nth-child(2) .turn:nth-of-type(2)', '.card-row:has(.sold)', '#patch-3']) await tab.click(target)
  await tab.click(entry)
  await tab.takePicture()
  await expectReadable(tab, theme, row, ['½B + C + D + ½E + F', '10½', 'ice creams'])
  const lines = await expectReadable(tab, theme, entry, ['½B', 'C', 'D', '½E', 'F', '10½', 'ice creams'])
  const [c, d] = ['C', 'D'].map(text => lines.find(line => line.text === text).ground)
  expect(contrast(c, d) >= 3, `${theme}: D doesn't stand out in the entry`)
}

// The pixels across the left edge of an element that stand out from the page.
async function edgeOf(tab, selector) {
  const [page, edge] = await tab.run(selector => {
    const { x, y, height } = document.querySelector(selector).getBoundingClientRect()
    const across = { x: x - 4, y: y + height / 2 - 6, width: 7, height: 12 }
    return [pixelsIn({ x: 1, y: 1, width: 1, height: 1 })[0], pixelsIn(across)]
  }, selector)
  return edge.filter(pixel => contrast(pixel, page) >= 3)
}

// Picks each entry in turn. Whatever else is lit or chosen on the page has to be readable too.
async function checkEveryEntry(tab, theme) {
  for (const target of ['[role=switch]', '#patch-1', '[aria-label="At least 2"]', '#patch-2', '[aria-label="Exactly 1"]']) {
    await tab.click(target)
  }

  await tab.takePicture()
  const others = await readings(tab, '.entry:first-child[aria-pressed=false], .entry:nth-child(2)[aria-pressed=false]')
  const usual = Math.min(...others.map(line => line.ratio))
  await tab.click('.fold')
  const ids = await tab.run(() => [...document.querySelectorAll('.entry')].map(entry => entry.id))
  expect(others.length > 0 && ids.length > 3, 'the list is too short to check')
  for (const id of ids) {
    const unpicked = await tab.run(id => document.getElementById(id).ariaPressed === 'false', id)
    await tab.run(id => document.getElementById(id).scrollIntoView({ block: 'nearest' }), id)
    await tab.takePicture()
    const plainEdge = await edgeOf(tab, `#${id}`)
    await tab.click(`#${id}`)
    await tab.takePicture()
    await expectReadable(tab, theme, 'button[aria-pressed=true], [aria-current]', [])
    for (const picked of [row, entry]) {
      for (const { text, ratio } of await readings(tab, picked)) {
        expect(ratio >= usual - 0.5, `${theme}: "${text}" in ${picked} is fainter than in other rows`)
      }

      const edge = await edgeOf(tab, picked)
      expect(!unpicked || edge.length >= 2 * plainEdge.length, `${theme}: ${picked} doesn't look picked`)
      const [orange, blue] = [`${picked} .orange`, `${picked} .blue`]
      expect((await edgeOf(tab, orange)).some(([r, , b]) => r > b + 100), `${theme}: ${orange} has no orange border`)
      if (await tab.run(blue => document.querySelector(blue) !== null, blue)) {
        expect((await edgeOf(tab, blue)).some(([r, , b]) => b > r + 100), `${theme}: ${blue} has no blue border`)
      }
    }
  }
}

await inChromium({ hasScrollbars: false }, async open => {
  for (const theme of ['light', 'dark']) {
    await checkFirstCove(await open('?beach=cove&number=1', { contrastTheme: theme }), theme)
    await checkEveryEntry(await open('?beach=dunes&number=2', { contrastTheme: theme }), theme)
  }
})
