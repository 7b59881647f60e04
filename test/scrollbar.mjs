#!/usr/bin/env node
// A page that outgrows its window mustn't gain a scrollbar that pushes its buttons sideways.
import { expect, inChromium } from './chromium.mjs'

function measure(tab) {
  return tab.run(() => {
    const page = document.documentElement
    const buttons = [...document.querySelectorAll('.coach .primary, [aria-label="Next turn"]')]
    return {
      fits: page.scrollHeight <= page.clientHeight,
      scrollbar: innerWidth - page.clientWidth,
      boxes: buttons.map(button => JSON.stringify(button.getBoundingClientRect())),
    }
  })
}

await inChromium({ hasScrollbars: true }, async open => {
  const tab = await open('?beach=cove&number=1', { height: 1300 })
  const before = await measure(tab)
  await tab.click('summary')
  await tab.run(() => document.getAnimations().forEach(opening => opening.finish()))
  const after = await measure(tab)
  expect(before.fits && !after.fits, '"Keyboard" should take the page from fitting its window to outgrowing it')
  expect(after.scrollbar > 0, 'the scrollbar takes up no room, so this tests nothing')
  expect(before.boxes.length === 2, 'Hint or "Next turn" is missing')
  expect(`${before.boxes}` === `${after.boxes}`, `Hint and "Next turn" moved from ${before.boxes} to ${after.boxes}`)
})
