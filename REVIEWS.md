# Reviews

## 2027-01-09, at e595741

One small bug, on a phone. No wrong hint, tick, badge or puzzle turned up.

### Bug: on a phone, Hint moves from under the finger, and the next tap writes a mark

- **Input.** In a fresh browser, with a touch screen of 390 by 844, open `?beach=cove&number=9`. Without
  scrolling, tap Hint a little below and to the right of its middle, at (98, 796). A second later, tap
  the same spot for Explain.
- **Right answer.** The second tap explains the hint, and no mark changes. A hint is three presses of one
  button, and a player who only asks for help shouldn't get a wrong mark. README.md has no rule on this
  button, though it keeps a picked entry and the keypad still.
- **What it did.** The first tap asks about B, and the button drops 82 pixels, off the bottom of the
  screen. The second lands on "At most 0". B is marked 0, which is wrong, the hint goes, and the page
  says that 3 turns couldn't have happened. Undo takes it back.
- **How often.** The first hint moves the button on 6 of the first 20 coves, by 165 pixels on Cove 16.
  Later hints do it too, in either direction, also at 375, 412 and 800 pixels wide.

### For the owner to decide

Each of these was seen. README.md names all but the first two.

- Holding down ? plays hint after hint. Cove 1 is solved after 42 repeats, a second or two, and counts as
  a win for good. A number that's held down is written only once.
- "Start over" doesn't ask, and its Undo ends when you leave the puzzle. Erase, go to the next puzzle and
  come back, and the marks are gone.
- A wrong mark comes before a badge. On Cove 1 with leads shown, mark D 1, pick B and day 1, turn 3, and
  press Hint. The row has a badge, but its outline goes, and the hint is about D. The ticket says that
  the row stays outlined, and doesn't speak of wrong marks.
- If the saved text is cut short, every mark and win goes, and the page says nothing. The old text is
  kept under `why-the-carts-moved.unread`, which a player can't get at.
- Killing the browser lost the marks made two seconds before.
- When a script made two tabs save at the same moment, on different puzzles, one mark was lost in 19 of
  20 tries. A person could hardly do that.
- On a tablet, at 820 by 1180, picking an entry in the list can move it up by 106 pixels.
- Coves 683, 867, 887, 898 and 971 are the same puzzles as 185, 636, 398, 346 and 839.

### What was tried, and held

- About 12,000 random clicks and keys in Chromium, on 58 puzzles from all four beaches, at 390, 1024 and
  1280 pixels. After each, the page was compared with a separate model, worked out from the drawn beach
  and the log: marks, Undo, outlines, totals, ticks, badges, the list's order and each hint's step. That
  took in 901 hints on a lead and 51 on a wrong mark. Each form of Explain that came up was read.
- slow/every_puzzle.sh: all 3,996 puzzles are set, and none has changed.
- Storage that's full or blocked, where play goes on with a warning. Two tabs, a win and "Start over" in
  the other one, and going Back to a page that had missed its changes.
- Sixteen odd addresses, and ten quick presses of "Next puzzle", past 999.
- Digits that need Shift, Caps Lock, keys while the switch has the focus, and double clicks and taps on
  the buttons of a solved beach.
