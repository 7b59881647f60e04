# Reviews

## 2027-01-09, at e595741

One small bug, on a phone. No wrong hint, tick, badge or puzzle turned up.

### Bug: on a phone, Hint moves from under the finger, and the next tap writes a mark

- **Input.** In a fresh browser, with a touch screen of 390 by 844, open `?beach=cove&number=9`. Without
  scrolling, tap Hint a little below and to the right of its middle, at (98, 796). A second later, tap
  the same spot for Explain.
- **Right answer.** The second tap explains the hint, and no mark changes. A hint is three presses of one
  button, and a player who only asks for help shouldn't get a wrong mark. README.md has no rule on this
  button, though it keeps a picked entry and the keypad still.
- **What it did.** The first tap asks about B, and the button drops 82 pixels, off the bottom of the
  screen. The second lands on "At most 0". B is marked 0, which is wrong, the hint goes, and the page
  says that 3 turns couldn't have happened. Undo takes it back.
- **How often.** The first hint moves the button on 6 of the first 20 coves, by 165 pixels on Cove 16.
  Later hints do it too, in either direction, also at 375, 412 and 800 pixels wide.

### For the owner to decide

Each of these was seen. README.md names all but the first two.

- Holding down ? plays hint after hint. Cove 1 is solved after 42 repeats, a second or two, and counts as
  a win for good. A number that's held down is written only once.
- "Start over" doesn't ask, and its Undo ends when you leave the puzzle. Erase, go to the next puzzle and
  come back, and the marks are gone.
- A wrong mark comes before a badge. On Cove 1 with leads shown, mark D 1, pick B and day 1, turn 3, and
  press Hint. The row has a badge, but its outline goes, and the hint is about D. The ticket says that
  the row stays outlined, and doesn't speak of wrong marks.
- If the saved text is cut short, every mark and win goes, and the page says nothing. The old text is
  kept under `why-the-carts-moved.unread`, which a player can't get at.
- Killing the browser lost the marks made two seconds before.
- When a script made two tabs save at the same moment, on different puzzles, one mark was lost in 19 of
  20 tries. A person could hardly do that.
- On a tablet, at 820 by 1180, picking an entry in the list can move it up by 106 pixels.
- Coves 683, 867, 887, 898 and 971 are the same puzzles as 185, 636, 398, 346 and 839.

### What was tried, and held

- About 12,000 random clicks and keys in Chromium, on 58 puzzles from all four beaches, at 390, 1024 and
  1280 pixels. After each, the page was compared with a separate model, worked out from the drawn beach
  and the log: marks, Undo, outlines, totals, ticks, badges, the list's order and each hint's step. That
  took in 901 hints on a lead and 51 on a wrong mark. Each form of Explain that came up was read.
- slow/every_puzzle.sh: all 3,996 puzzles are set, and none has changed.
- Storage that's full or blocked, where play goes on with a warning. Two tabs, a win and "Start over" in
  the other one, and going Back to a page that had missed its changes.
- Sixteen odd addresses, and ten quick presses of "Next puzzle", past 999.
- Digits that need Shift, Caps Lock, keys while the switch has the focus, and double clicks and taps on
  the buttons of a solved beach.

## 2027-01-09, at 82f9ad8

A second look, where the review above didn't go. Two small bugs, both in how the page is shown. No wrong
puzzle, lost mark or panic turned up. All of it was seen in Chromium, on the site that `stet release` writes.

### Bug: in high contrast, the outlined comparison can't be read

- **Input.** Emulate `forced-colors: active`, which is what a high-contrast theme in Windows turns on, and
  open `?beach=cove&number=1` at 1280 by 800.
- **Right answer.** The card's row reads "E > ½A", as clearly as the rows that aren't picked. It's the
  comparison that the player is working on, and the one that a hint is about.
- **What it did.** With a light theme, "E" and "½A" are white on pale orange and pale blue, at a contrast
  of 1.2 to 1, and all but vanish. With a dark one they're black on dark brown and dark blue, at 1.7 and
  1.6 to 1. The picked entry in the list loses its letters too, but for the picked patch's, and its
  "Day 2, turn 1" is as faint. Rows that aren't picked are clear.

### Bug: on a phone, "Another beach day" jumps about by itself after a win

- **Input.** In a fresh browser, with a touch screen of 390 by 844, solve Cove 1 by tapping in 0, 2, 1, 4,
  3 and 3. Aim at "Another beach day", at (183, 737), and tap two seconds after the win.
- **Right answer.** Cove 2 opens. The player has done nothing since the win, so the button should be where
  they saw it.
- **What it did.** The button had dropped 100 pixels, and the tap did nothing. It moves every 1.8 seconds
  while the turns replay. Its middle is at 725, 825, 725, 807, 725 and then 889, off the screen, before
  it settles at 807. The win and the marks are kept.
- **How often.** On 18 of the first 20 coves, it moves by more than its own height within six seconds of
  the win. Cove 1 also does it at 320 by 568, 390 by 664 and 820 by 1180.

### For the owner to decide

Each of these was seen, and README.md names none of them.

- Hint also moves under a mouse, which the bug in the review above doesn't cover. At 1280 by 800, a long
  Explain pushes the button down by 20 or 41 pixels, so a third click where its middle was misses "Mark it".
  That happens at least once on 17 of the first 20 coves, as at Cove 2's ninth hint.
- On a phone, "Next turn" can slide behind the beach. On Cove 1 at 390 by 844, scroll down by 140 to 180
  pixels, and tap it. It goes up by 165 pixels, and further taps on that spot pick a row.
- At 320 pixels wide, a ✓ in the log covers the stop's number. On Strand 1, "stays 16" and "11 → 10" lose
  all but a sliver of it. The card still has the number.
- A screen reader gets a beach's link as just "Cove", without "Gentle" or "3 solved".
- With a Russian keyboard layout, the letter keys pick no patch, though Ctrl+Z works.

### What was tried, and held

- All 3,996 puzzles in the browser itself, where the setter runs as JavaScript. Each was read off the page
  and solved by a separate solver. Each has one answer, needs all of its takings, and matches the
  fingerprints in slow/every_puzzle.sh. Typing that answer won it, with a ✓ on every turn. None took
  much over half a second to open.
- A save with all 3,996 solved. The counts are right, and picking and marking a patch takes about 0.1 seconds.
- 24 runs of 60 random keys, typed once slowly and once 2 or 40 ms apart on a slowed processor. Both
  ended on the same marks, picks, list and hint every time.
- Signs and digits as Czech, Swiss and French keyboards and the number pad send them. Keys after the
  focused button is disabled, after a click on the title, and after Back.
- The site in a subfolder, by its index.html, and with the server gone after loading. From a file, it
  says that it needs a server.
- Undoing a win and winning again, reloading a solved beach, a hint or a mark during a replay, and
  storage cleared from another tab.
- About 1,400 taps and clicks at five sizes, from 360 to 1366 pixels wide. A tapped key, turn in the log
  or entry in the list never moved. Also dark mode, a phone on its side, both carts at one stop, and
  the keypad staying in sight in windows from 961 by 576 to 2560 by 1300.
