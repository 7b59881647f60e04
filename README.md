# Why the Carts Moved

A logic puzzle on a beach. Rosa and Milo sell ice cream, and each always rolled their cart to
wherever sales were best. From a log of their moves, and a few takings, work out how many
sunbathers lie in each patch of sand.

Pick a turn in the log, and the beach outlines the two areas that the seller weighed. Then pick a
patch, and mark what it holds: exactly, at least or at most. **Hint** outlines a comparison that
helps, then explains it, and then marks the patch. A list shows every comparison that weighs the
picked patch, and **Show leads** flags those that have something to tell you. Pick one of those, and
Hint helps with it. There are four beaches with 999 puzzles each. The address names the puzzle, so it
can be shared, and your marks are kept in the browser.

It's written in Stet, whose pages are experimental. It has only been tried in Chromium.

    stet run --watch       # serves it at http://127.0.0.1:8080 (needs Node 22.15 or later)
    stet prove             # proves the claims
    stet test --scripts    # runs the tests, many in Chromium, and the check of high contrast
    slow/every_puzzle.sh   # sets all 3,996 puzzles, and checks that none has changed
    stet release           # writes the site to site/dist, which works from any folder

## The rules

- A patch holds 0 to 4 sunbathers, who buy from the nearer cart. If the carts are equally far, each
  gets half. Sales are counted in whole halves, so nothing is rounded.
- The sellers take turns to roll one stop or stay put, whichever sells the most. They stay put
  unless moving is strictly better.
- The carts may be moved overnight, and where they start says nothing about the crowd. A day may
  start just where they were left, as in Cove 12.
- A puzzle has one answer, and gives takings only where the crowd would be undecided without them.
  A player can't count on a seller never being torn between two directions, so a crowd that would
  cause such a tie still counts as a second answer.
- If a mark is wrong, a hint goes to the first row that has a ✗, outlines it, and names the first
  wrong patch in its areas. If no row has one, it names the first wrong patch and outlines nothing,
  until a turn or a row is picked or a mark is changed. Either way it offers to clear the patch.
- Until the beach is solved, a list has each row that weighs the picked patch. Rows with a ✗ come
  first, then leads if they're shown, then the rest with no ✓. Those with a ✓ come last, and are
  folded away until you ask, and again when another patch is picked. Within a group, the row with the
  fewest patches that lack an exact number comes first, then the earlier turn, then the higher row.
- Picking an entry is the same as picking its row on the card, and the outlined row's entry shows as
  picked. Shift+→ and Shift+← pick the next and previous entry on show, and stop at the ends. If none
  on show is picked, they pick the first and the last.
- A row is a *lead* if it has no ✗ and, by itself, rules out the lowest or highest number that your
  marks allow for some patch. Wrong marks are taken as they stand. With "Show leads" on, a lead has a
  badge in the list and on its card, and so does its turn in the log. With it off, nothing shows
  them. It starts off, and is remembered for all puzzles and tabs. Flipping it touches no mark or Undo.
- If the outlined row has a badge, however it came to be outlined, a hint's step comes from that row,
  which stays outlined. It's about the picked patch if the row rules out that patch's lowest or highest
  number, and otherwise about the first such patch by letter, which becomes picked. It moves one end of
  the mark to the nearest number that the row doesn't rule out, and the lower end if both could move.
  With no badge on that row, the hint is the easiest step of all, whatever is outlined or picked.
- A wrong mark comes before a badge. No step is ever built on one, so Hint points it out as above, even
  from a row with a badge.
- A hint that's on show stays the same if you pick another patch or flip "Show leads".
- At 390 and at 1280 by 800 pixels, the beach stays in sight while the list is used. Picking an entry
  leaves it where it is on the screen, and a longer list never moves the keypad. On a phone, the list
  comes before the log.
- Pressing Hint, whatever it reads, leaves it where it is on the screen until the beach is solved, in
  any window and however far you've scrolled. So does pressing "Next turn" or "Previous turn".
- From a win on, "Another beach day", "Start over" and "Stop watching" never move by themselves.
- In high contrast, every word and number in a picked row or entry has a contrast of at least 4.5 to 1.
  It has the same colors as the others, with a thick ring, and its sides keep their solid orange and
  dashed blue borders. The beach keeps its own colors, so its lines show.
- A typed + or − waits for its number, however long that takes, and the keypad shows it. The other
  sign replaces it, and Escape drops it. Any other key or click drops it and does its usual job,
  except for a modifier such as Shift by itself.
- A ? that's held down counts as one press of Hint. Separate presses each count, however quick.
- For half a second after a winning click or tap, another on the same spot does nothing.
- If an address names a beach, with a number that isn't a whole number from 1 to 999, it opens the
  puzzle where you left off on that beach, or No. 1. The address is corrected, with no step for Back,
  and a notice shows until you open another puzzle. With no number it opens No. 1, and with no known
  beach it opens your latest puzzle.

The brief left these open, and this is what was decided:

- Distance is a straight line, from the middle of a patch to the middle of a stop.
- The boardwalk winds through the sand, since along a straight one the moves say very little.
- The carts may share a stop, where they split the whole beach, and so may pass each other.
- The crowd is the same every day, and the carts start each day somewhere new: no earlier turn began
  with its seller where Rosa is, and the other cart where Milo is.
- Rosa goes first. A day lasts four turns, or until both have stayed put.
- If both directions beat staying and tie with each other, the rules don't say where a seller goes.
  The setter never uses such a day.
- Takings are what the seller sells at the end of that one turn.
- Any turn's areas can be outlined without asking for a hint. A hint's job is to find one that helps.
- A turn gets a ✓ once the marks are sure to explain it, and a ✗ if they can't. Each of its rows is
  judged by itself, so a turn can have a ✗ when no one row does.
- The "same spot" as a winning click is anywhere within 32 pixels of it.
- An empty `number=`, or one such as `2.0`, counts as a bad number. A reload ends the notice, since
  the address has been corrected by then.
- Enter goes from a patch to the keypad. A number that's held down is written once.
- Shift+→ and Shift+← take the focus to the entry that they pick, and scroll to it if it's out of sight.
- The unfolded rows come below their button, which then reads "Hide 3 with a ✓". With none to fold,
  there's no button. Picking the same patch again leaves them unfolded.
- From 1248 pixels wide, the list has a column of its own. Down to 961 it's above the log, and scrolls
  in a box of fixed height. Below that it comes after the keypad and the hint.
- Hint is above its message at every width. It, the card's arrows and a picked entry are kept in place
  by scrolling the page. Where it can't scroll that far, blank room is left under the card or at the end.
- On a solved beach, the card has the room of the puzzle's tallest, so that the replay moves nothing.
  In one column, "Another beach day" comes before the card.
- A lead's badge is a magnifying glass on a square. A patch's ½ is a tag at its foot.
- Takings can rule a number out just because it would leave a half over or missing. Explain then says
  that the patch has to be odd, or even.

## Limits

- The coves repeat. Five are exactly an earlier one, and 531 have the boardwalk and the answer of an
  earlier one. They stay as they are, so that every number goes on giving the same puzzle.
- Marks and wins are kept only in the browser's local storage. A browser that's killed can lose a
  minute of saves, and if two tabs save within a few milliseconds, one change may be lost.
- A hint's message is below its button, so on a phone you may have to scroll to read all of it.
- Before a win, "Watch every turn" changes the card's height as it goes. In one column that moves
  the keypad, or, if the page is scrolled, the card's buttons.
- The Undo of "Start over" ends when you leave the puzzle.
- Saved text that's broken is passed over with no notice.
- On a narrow phone, a ✓ in the log can cover a stop's number.
- The letter keys need a Latin layout.
- A screen reader hears only the name of a beach's link.

## What's proved

These hold for every input, as long as the call returns. They're about what the rules work out. That
the page hands them the right marks, row, patch and switch, and then draws, outlines and words their
answers rightly, is only tested.

**The sellers**

- A patch buys from the nearer cart or splits evenly, and the two carts' sales add up to the crowd.
- A seller stays put just when no step sells more, and only ever moves to the one best stop.

**Every puzzle.** The setter isn't proved to achieve these. Each puzzle is checked as it's made, and
what's proved is that nothing else gets through that check.

- The days are numbered without gaps. Rosa begins each one, from a position of the two carts in which
  no earlier turn began. The sellers then alternate, and the day ends just when the rules above say.
- The sellers do what's best for them with the answer's crowd. One who moves rolls just one stop,
  and is never torn between two directions.
- No other crowd explains the log, and with any one of its takings hidden, another would.

**The comparisons**

- A turn has a comparison, or *row*, for each stop that was declined, and one for any takings. A crowd
  makes them all true just when it explains that turn.
- Orange is just the patches that buy more from the seller at the chosen stop, and blue is those that
  would at the declined one. For takings, orange is just the seller's customers.
- The totals under an area are what it comes to with every mark at its lowest, and at its highest.

**Marks and ticks**

- Marking "at least" or "at most" keeps the other bound, or drops it if the two contradict.
- A turn or a row gets a ✓ just when it's true however your marks are filled in, and a ✗ just when it
  can't be true. So true marks never get a ✗, and a full beach that's wrong always gets one.
- You win just when every patch has a number, and those numbers explain the log.

**The list and leads**

- A row is a lead just when it has no ✗ and, by itself, rules out the lowest or highest number that
  your marks allow for some patch. The answer has no part in that. A lead never has a ✓.
- The list has every row that weighs the patch, once, and no other, in the order that the rules above
  give. Each has the ✓ or ✗ of its row, and a badge just when it's a lead and leads are shown.
  Folding the list, and putting the badges on the cards and the log, are only tested.

**Hints**

- Until you win, there's always a hint, and finding it can't panic or go on forever.
- If a mark is wrong, the hint names one that is, even from a row with a badge. It goes to the first
  row with a ✗, and the first wrong patch in that row's areas. If no row has a ✗, it names the first
  wrong patch of all, which it tells by the answer.
- If no mark is wrong, the hint narrows one and keeps the true number. Its step comes from a lead,
  and follows from that one row and your marks. So you never have to guess.
- If no mark is wrong and the outlined row has a badge, the step comes from that row. It's about the
  picked patch if the row narrows it, and otherwise about the first patch that it does. It moves one
  end of the mark to the nearest number that the row doesn't rule out, and the lower end if it can.
- With no badge on that row, the hint is the usual one, whatever is outlined or picked. That it's the
  easiest step isn't proved, and only a few examples test it.
- Each figure that Explain gives is true of the areas. What the patch's area needs, and what the rest
  of that area holds, lead to just the mark that's made, also where a patch has to be odd or even.
  The step before that, as in "Blue comes to at least 1, so orange needs at least 1½", is only tested.

**Saves and addresses**

- A save changes just the patches that you changed, even if another tab has marked others since. It
  touches no other puzzle, never forgets a win, and records one just when the saved marks solve the
  puzzle. Opening a puzzle keeps your place on the other beaches.
- Writing that to the browser's storage and reading it back are only tested. So work can still be
  lost, in the ways that Limits gives, or if the saved text is damaged.
- An address with a beach and a number names a puzzle just when the number is from 1 to 999, and then
  it's that one. What the page does with any other number is only tested.

## What's only tested

- That the setter finds a puzzle for each number, and always the same one. The tests pin the beach,
  log and answer of 40, and one log as the page shows it. slow/every_puzzle.sh pins them all, but the
  gate doesn't run it. A cove's one answer is also confirmed by trying all 15,625 crowds.
- That a plan becomes the right beach, and all that's drawn. One test works out every outline of a
  puzzle afresh, from where the page puts the carts and the patches.
- The words of a hint. Tests read each sentence back and check its sums, on generated puzzles and
  marks, for the usual hint and for every lead.
- That the hint on show is the usual one for the present marks or a step of the outlined lead, with its
  own comparison outlined, or none if it has none. That's two `tested claim`s in views/session.stet,
  which the page's tests check as they play. Another test compares hints about wrong marks with the ✗s
  on the cards.
- That a hint stays the same when you pick another patch or flip the switch.
- The keypad, the keyboard, undo and two tabs at once, partly against plain models. The one for
  typing has no clock, and the test pauses and holds keys at random.
- What an entry says, picking one by a click or a key, and the switch, also with two tabs. Leads are
  also compared with trying every filling on generated coves, as are their steps, and the list with
  going through the cards.
- That a picked entry and the keypad stay still, with the beach in sight, at 390, 1024 and 1280 by 800.
- That Hint and the card's arrows stay under a finger, and that nothing moves as a win replays. That's
  tried in eight windows, from 320 to 1920 pixels wide, on drawn puzzles and from several scrolls.
- That a held key counts as one press of Hint.
- High contrast, in Chromium's light and dark themes. test/high_contrast.mjs measures the built site's
  pixels, since a page test can't turn forced colors on.
- That Tab and Enter are enough to solve a puzzle, that the beach doesn't cover what has the focus,
  and that the page fits a phone's width.
- That a second click or tap after a win does nothing, for eight winning buttons at five widths.
- That what the first release saved can still be read, and that a damaged entry costs only itself.

## What's checked as it runs

Besides each new puzzle, that's any index, sum or `require` that the compiler couldn't prove safe,
and the saved marks as they're read. A puzzle's marks are passed over if they're damaged or the
wrong size. If the saved text as a whole is broken, the page starts afresh.

## The code

The rules are in site/src, and have no state. Each builds on those before it.

| File | What it has |
|-|-|
| beach.stet, turn.stet, days.stet | Who buys from whom, how a seller moves, and the order of turns |
| scale.stet, row.stet | A turn as a comparison, and what one comparison rules out |
| filling.stet | Whether some marks can satisfy several comparisons at once, and what one can come to |
| puzzle.stet | The Puzzle type with its claims, and the check that makes one |
| level.stet, setter.stet | The beaches, and the search for a puzzle |
| marks.stet, progress.stet | The player's marks, and what's saved |
| reading.stet | The areas and their totals, and the ticks |
| mistake.stet, hint.stet | A wrong mark and its row, and the easiest next step |
| lead.stet, entry.stet | Which rows are leads, and the list of those that weigh a patch |
| asking.stet, argument.stet | The hint for the row and the patch that a player is looking at, and the figures behind a step |
| words.stet, advice.stet, geometry.stet | The sentences and paths that the views show |
| proofs/ | Lemmas, which never run |
| views/ | The page. session.stet has the state of the puzzle in play, and steady.stet keeps a pressed button still |

Puzzles aren't stored, so a change to the setter changes what each number gives, and so what saved
marks and shared links refer to. Run slow/every_puzzle.sh after one.

Of Stet's parts, the page uses the look, icons, widgets/shortcuts, widgets/list_keys,
widgets/tooltips and extra/undo. It leaves extra/data_table, since the log and the list are sets of
buttons in an order that the rules fix, with no columns for a player to sort or filter. It leaves
widgets/tabs, since the beaches are links with addresses, and the shortcuts' help sheet, which would
list every patch and number. It also leaves the shortcuts' sequences of two keys, which wait only a
second and a half for the second.
