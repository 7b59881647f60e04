# Why the Carts Moved

A logic puzzle on a beach. Rosa and Milo sell ice cream, and each always rolled their cart to
wherever sales were best. From a log of their moves, and a few takings, work out how many
sunbathers lie in each patch of sand.

Pick a turn in the log, and the beach outlines the two areas that the seller weighed. Then pick a
patch, and mark what it holds: exactly, at least or at most. **Hint** outlines a comparison that
helps, then explains it, and then marks the patch. There are four beaches with 999 puzzles each.
The address names the puzzle, so it can be shared, and your marks are kept in the browser.

It's written in Stet, whose pages are experimental. It has only been tried in Chromium.

    stet run --watch       # serves it at http://127.0.0.1:8080 (needs Node 22.15 or later)
    stet prove             # proves the claims
    stet test              # runs the tests, a few of them in Chromium
    slow/every_puzzle.sh   # sets all 3,996 puzzles
    stet release           # writes the site to site/dist, which works from any folder

## The rules

- A patch holds 0 to 4 sunbathers, who buy from the nearer cart. If the carts are equally far, each
  gets half. Sales are counted in whole halves, so nothing is rounded.
- The sellers take turns to roll one stop or stay put, whichever sells the most. They stay put
  unless moving is strictly better.
- A puzzle has one answer, and gives takings only where the crowd would be undecided without them.

The brief left these open, and this is what was decided:

- Distance is a straight line, from the middle of a patch to the middle of a stop.
- The boardwalk winds through the sand, since along a straight one the moves say very little.
- The carts may share a stop, where they split the whole beach, and so may pass each other.
- The crowd is the same every day, and the carts start each day somewhere new. Rosa goes first. A
  day lasts four turns, or until both have stayed put.
- If both directions beat staying and tie with each other, the rules don't say where a seller goes.
  The setter never uses such a day.
- Takings are what the seller sells at the end of that one turn.
- Any turn's areas can be outlined without asking for a hint. A hint's job is to find one that helps.

## What's proved

For every input, as long as the call returns:

- A patch buys from the nearer cart or splits evenly, and the two carts' sales add up to the crowd.
- When the setter plays a turn, the seller stays put just when no step sells more, and otherwise
  goes to the one best stop.
- Every comparison that's drawn from a log is true of every crowd that explains that log.
- In every puzzle, the sellers alternate within a day, go on from where the carts were left, and
  do what's best for them with the answer's crowd. No other crowd explains the log, and with any one
  of its takings hidden, another would. The setter isn't proved to achieve this. Each puzzle is
  checked as it's made, and what's proved is that nothing else gets through that check.
- You win just when every patch has a number, and those numbers explain the log.
- Until you win, there's always a hint. It either names a mark that really is wrong, or narrows a
  mark and keeps the true number. So you never have to guess.

## What's only tested

- That the setter finds a puzzle for each number. The tests try some, and slow/every_puzzle.sh
  tries them all. A cove's one answer is also confirmed by trying all 15,625 crowds.
- That a hint follows from the very comparison that it outlines, and the words that explain it.
- The ticks and crosses, the totals under each area, and all that's drawn.
- The keypad, the keyboard, undo, saving, two tabs at once, and that the page fits a phone's width.

## The code

The rules are in site/src, and have no state. Each builds on those before it.

| File | What it has |
|-|-|
| beach.stet, turn.stet | Who buys from whom, and how a seller moves |
| scale.stet, clue.stet | A turn as a comparison, and what one comparison rules out |
| puzzle.stet | The Puzzle type with its claims, and the check that makes one |
| level.stet, setter.stet | The beaches, and the search for a puzzle |
| marks.stet, hint.stet, progress.stet | The player's marks, the next step, and what's saved |
| reading.stet, words.stet, advice.stet, geometry.stet | The sums, sentences and paths that the views show |
| views/ | The page. session.stet has the state of the puzzle in play |

Puzzles aren't stored, so a change to the setter changes what each number gives. A test pins four
of them, to warn of that.

Of Stet's parts, the page uses the look, icons, widgets/shortcuts and extra/undo. It leaves
extra/data_table, since the log is a set of buttons in a fixed order, with nothing to sort or
filter. It leaves widgets/tabs, since the beaches are links with addresses, and the shortcuts' help
sheet, which would list every patch and number.
