# Why the Carts Moved

This is a logic puzzle that you play in a web page. Rosa and Milo sell ice cream on a beach, and
each always rolled their cart to wherever sales were best. From a log of their moves, and a few
takings, you work out how many sunbathers lie in each patch of sand. There are four beaches, with
999 puzzles each. The address names the puzzle, so you can share it, and your marks are kept in the
browser.

## Run it

The page is written in Stet, whose pages are experimental, and it has only been tried in Chromium.
With Node 22.15 or later, run this in the project's folder:

    stet run --watch

Then open Cove 1, at <http://127.0.0.1:8080/?beach=cove&number=1>. Its patches have letters, and the
stops on its boardwalk have numbers:

    1 A B 8 9
    2 3 C 7 D
    E 4 5 6 F

The page starts on the turn "Rosa rolled from 1 to 2", when Milo was at stop 3. Sunbathers buy from
the nearer cart. At stop 1, Rosa shared patch A with Milo, and he had all of E. At stop 2, she has
all of E, and he has all of A. A seller only moves to sell more, so E outweighs half of A. The beach
outlines E in orange and A in blue, and the turn's card says `E > ½A`.

Even if A is empty, then, somebody must be in E. Click patch E, and then 1 in the keypad's "At
least" line. The patch now reads 1–4. Go on through the log until every patch has one number.

A comparison such as `E > ½A` is called a *row*, and what you write in a patch is a *mark*. A row
gets a ✓ or a ✗ once your marks settle it. A *list* has an *entry* for each row that weighs the
picked patch. A row that has something to tell you is a *lead*, and "Show leads" gives it a *badge*.
If you're stuck, press Hint. It outlines a row that helps, then explains it, and then marks the
patch, which is a *step*.

These are the other commands:

    stet prove             # proves the claims
    stet test --scripts    # runs the tests, many in Chromium, and the scripts in test/
    slow/every_puzzle.sh   # sets all 3,996 puzzles, and checks that none has changed
    stet release           # writes the site to site/dist, which works from any folder

## What's proved

The compiler proves these for every input, as long as the call returns. They're about what the game
works out, and not about what the page does with it.

- **The sellers.** A patch buys from the nearer cart or splits evenly, and the two carts' sales add
  up to the crowd. A seller stays put just when no move sells more, and only ever moves to the one
  best stop.
- **Every puzzle.** Its days are numbered without gaps, and begin, alternate and end as the rules
  below say. With the answer's crowd the sellers do what's best for them, and one who moves rolls
  just one stop and is never torn between two directions. No other crowd explains the log, and with
  any one of its takings hidden, another would. The setter isn't proved to achieve this. Each puzzle
  is checked as it's made, and what's proved is that nothing else gets through that check.
- **Rows.** A turn has one row for each stop that was declined, and one for any takings. A crowd
  makes them all true just when it explains that turn. Orange is just the patches that buy more from
  the seller at the chosen stop, and blue is those that would at the declined one. For takings,
  orange is just the seller's customers. An area's totals are what it comes to with every mark at
  its lowest and its highest.
- **Marks.** Marking "at least" or "at most" keeps the other bound, or drops it if the two
  contradict. You win just when every patch has a number, and those numbers explain the log.
- **Ticks.** A turn or a row gets a ✓ just when it's true however your marks are filled in, and a ✗
  just when it can't be true. So true marks never get a ✗, and a full beach that's wrong always gets
  one.
- **Leads and the list.** Leads are just the rows that the rules below describe, and the answer has
  no part in that. A row has a badge just when it's a lead and leads are shown, and never along with
  a ✓ or a ✗. The list has every row that weighs the patch, once, and no other. Each has its row's ✓
  or ✗, and they're in the order that the rules give.
- **Hints.** Until you win there's always a hint, and finding it can't panic or go on forever. If a
  mark is wrong, the hint has the row and the patch that the rules give. Otherwise it narrows a mark
  and keeps the true number. That step comes from a lead, and follows from that one row and your
  marks, so you never have to guess. On a row with a badge it's just the step that the rules give,
  and on any other row it's the usual one, whatever is outlined or picked.
- **Explain.** Each figure that it gives is true of the areas. What the patch's area needs, and what
  the rest of that area holds, lead to just the mark that's made, also where a patch has to be odd
  or even.
- **Saves.** A save changes just the patches that you changed, even if another tab has marked others
  since. It touches no other puzzle, never forgets a win, and records one just when the saved marks
  solve the puzzle. Opening a puzzle keeps your place on the other beaches.
- **Addresses.** One with a beach and a number names a puzzle just when the number is from 1 to 999,
  and then it's that one.

## What's only tested

- **The page** hands the right marks, row, patch, switch and badges to that code, and draws,
  outlines and words its answers rightly. Turning a plan into a beach, and handling a bad number in
  an address, are only tested too.
- **The setter** finds a puzzle for each number, and always the same one. The tests pin 40, and
  slow/every_puzzle.sh pins them all, but `stet test` doesn't run it.
- **A hint's words** are read back and their sums checked, on generated puzzles and marks. That
  covers reasoning such as "Blue comes to at least 1, so orange needs at least 1½". Only a few
  examples test that the usual step is the easiest.
- **The hint on show** is the right one for the present marks, and just its own row is outlined.
  Those are two `tested claim`s in views/session.stet. It also outlasts the picked patch and the
  switch.
- **The list's** words, folding and picking are tested, as are the switch and where badges are
  drawn.
- **The keypad, the keyboard, Undo and two tabs at once** are tested, partly against plain models.
  Tab and Enter are enough to solve a puzzle, and the beach doesn't cover what has the focus.
- **What stays still** is measured in Chromium. Hint, the arrows and a solved beach are tried in
  eight windows, on drawn puzzles and from several scrolls, and the rest at a few widths. The page
  also fits a phone.
- **High contrast and a scrollbar that takes up room** are beyond a page test, so the scripts in
  test/ open the built site in Chromium and measure it.
- **The browser's storage** is written and read back, including the first release's saves, and a
  damaged item costs only itself. Work can still be lost, in the ways that Limits gives, or if the
  saved text is damaged.

Some things are checked as the page runs: each new puzzle, the saved marks as they're read, and any
index, sum or `require` that the compiler couldn't prove safe.

## The rules

SPEC.md is the owner's brief. These rules also say what was decided where it left something open.

### The beach and the sellers

- A patch holds 0 to 4 sunbathers, the same every day, who buy from the nearer cart. Distance is a
  straight line, from the middle of a patch to the middle of a stop. If the carts are equally far,
  each gets half. Sales are counted in whole halves, so nothing is rounded.
- The boardwalk winds through the sand, since along a straight one the moves say very little.
- The sellers take turns to roll one stop or stay put, whichever sells the most. They stay put
  unless moving is strictly better. They may share a stop, where they split the whole beach, and so
  may pass each other.
- Rosa goes first. A day lasts four turns, or until both have stayed put.
- The carts may be moved overnight, and where they start says nothing about the crowd. Each day
  starts somewhere new: no earlier turn began with its seller where Rosa is, and the other cart
  where Milo is. That may still be just where they were left, as in Cove 12.
- Takings are what the seller sells at the end of that one turn. A puzzle has one answer, and gives
  takings only where the crowd would be undecided without them.
- If both directions beat staying and tie with each other, the rules don't say where a seller goes,
  and the setter never uses such a day. A player can't count on that, so a crowd that would cause
  such a tie still counts as a second answer.

### Rows, ticks and leads

- Any turn's areas can be outlined without asking for a hint. A hint's job is to find one that
  helps. A patch that counts by halves has a ½ on a tag at its foot.
- A turn gets a ✓ once the marks are sure to explain it, and a ✗ if they can't. Each of its rows is
  judged by itself, so a turn can have a ✗ when no one row does.
- A row is a lead if it has no ✗ and, by itself, rules out the lowest or highest number that your
  marks allow for some patch. Wrong marks are taken as they stand.
- With "Show leads" on, a lead has a badge in the list and on its card, and so does its turn in the
  log. The badge is a magnifying glass on a square. With the switch off, nothing shows leads. It
  starts off, and is remembered for all puzzles and tabs. Flipping it touches no mark or Undo.

### The list

- Until the beach is solved, the list has each row that weighs the picked patch. Rows with a ✗ come
  first, then leads if they're shown, then the rest with no ✓, and then those with a ✓. Within a
  group, the row with the fewest patches that lack an exact number comes first, then the earlier
  turn, then the higher row.
- Rows with a ✓ are folded away until you ask, and again when another patch is picked, but not when
  the same one is. They unfold below their button, which then reads "Hide 3 with a ✓". With none to
  fold, there's no button.
- Picking an entry is the same as picking its row on the card, and the outlined row's entry shows as
  picked.
- Shift+→ and Shift+← pick the next and previous entry on show, and stop at the ends. If none on
  show is picked, they pick the first and the last. They take the focus to that entry, and scroll to
  it if it's out of sight.

### Hints

- A wrong mark comes before anything else, even on a row with a badge, so no step is ever built on
  one. The hint goes to the first row that has a ✗, outlines it, and names the first wrong patch in
  its areas. If no row has one, it names the first wrong patch of all, which it tells by the answer.
  It then outlines nothing, until a turn or a row is picked or a mark is changed. Either way it
  offers to clear the patch.
- Otherwise, if the outlined row has a badge, however it came to be outlined, the step comes from
  that row, which stays outlined. It's about the picked patch if the row rules out that patch's
  lowest or highest number, and otherwise about the first such patch by letter, which becomes
  picked. It moves one end of the mark to the nearest number that the row doesn't rule out, and the
  lower end if both could move.
- With no badge on that row, the hint is the usual one: the easiest step of all, whatever is
  outlined or picked.
- A hint that's on show stays the same if you pick another patch or flip "Show leads".
- Takings can rule a number out just because it would leave a half over or missing. Explain then
  says that the patch has to be odd, or even.

### Keys

- A typed + or − waits for its number, however long that takes, and the keypad shows it. The other
  sign replaces it, and Escape drops it. Any other key or click drops it and does its usual job,
  except for a modifier such as Shift by itself.
- A number that's held down is written once, and a ? that's held down is one press of Hint. Separate
  presses each count, however quick.
- Enter goes from a patch to the keypad.

### Layout

- From 1248 pixels wide, the list has a column of its own. Down to 961 it's above the log, and
  scrolls in a box of fixed height. Below that the page is one column, and the list comes after the
  keypad and the hint, and before the log.
- Hint is above its message at every width. In one column, "Another beach day" comes before the
  card.
- In high contrast, every word and number in a picked row or entry has a contrast of at least 4.5 to
  1. It has the same colors as the others, with a thick ring, and its sides keep their solid orange
  and dashed blue borders. The beach keeps its own colors, so its lines show.

### What stays still

- Pressing Hint, whatever it reads, leaves it where it is on the screen until the beach is solved,
  in any window and however far you've scrolled. So does pressing "Next turn" or "Previous turn".
- At 390 and at 1280 by 800 pixels, the beach stays in sight while the list is used. Picking an
  entry leaves it where it is on the screen, and a longer list never moves the keypad.
- Hint, those arrows and a picked entry are kept in place by scrolling the page. Where it can't
  scroll that far, blank room is left under the card or at the end.
- From a win on, "Another beach day", "Start over" and "Stop watching" never move by themselves. The
  card then has the room of the puzzle's tallest, so that the replay moves nothing.
- For half a second after a winning click or tap, another within 32 pixels of it does nothing.

### Addresses and saves

- An address that names a beach with no number opens No. 1, and one with no known beach opens your
  latest puzzle.
- A number is bad unless it's a whole number from 1 to 999, so an empty `number=` is, and so is
  `2.0`. A bad one opens the puzzle where you left off on that beach, or No. 1. The address is
  corrected, with no step for Back, and a notice shows until you open another puzzle or reload.
- A puzzle's saved marks are passed over if they're damaged or the wrong size. If the saved text as
  a whole is broken, the page starts afresh.

## Limits

- The coves repeat. Five are exactly an earlier one, and 531 have the boardwalk and the answer of an
  earlier one. They stay as they are, so that every number goes on giving the same puzzle.
- Marks and wins are kept only in the browser's local storage. A browser that's killed can lose a
  minute of saves, and if two tabs save within a few milliseconds, one change may be lost.
- A hint's message is below its button, so on a phone you may have to scroll to read all of it.
- Before a win, "Watch every turn" changes the card's height as it goes. In one column that moves
  the keypad, or, if the page is scrolled, the card's buttons.
- The Undo of "Start over" ends when you leave the puzzle.
- Saved text that's broken is passed over with no notice.
- On a narrow phone, a ✓ in the log can cover a stop's number.
- The letter keys need a Latin layout.
- A screen reader hears only the name of a beach's link.

## The code

The game's rules are in site/src, and have no state. Each file builds on those before it. Claims are
beside the code that they're about, and a file's tests are in the .tests file of the same name.

| File | What it has |
|-|-|
| beach.stet, turn.stet, days.stet | Who buys from whom, how a seller moves, and the order of turns |
| scale.stet | One area weighed against another, and what that rules out |
| filling.stet | Whether some marks can satisfy several scales at once, and what one can come to |
| row.stet | A turn's rows, each with its scale |
| puzzle.stet | The Puzzle type with its claims, and the check that makes one |
| level.stet, setter.stet | The beaches, and the search for a puzzle |
| marks.stet, progress.stet | The player's marks, and what's saved |
| reading.stet | The areas and their totals, and the ticks |
| lead.stet, entry.stet | Which rows are leads and have badges, and the list's entries |
| mistake.stet, hint.stet | A wrong mark and its row, what makes a step sound, and the usual hint |
| asking.stet, argument.stet | The hint for the row and the patch that a player is looking at, and the figures behind a step |
| words.stet, advice.stet, geometry.stet | The sentences and paths that the views show |
| proofs/ | The lemmas that the file of the same name needs, which never run |
| app.stet, views/ | The page. session.stet has the state of the puzzle in play, row_button.stet draws a row on the card or in the list, and steady.stet and slack.stet keep a pressed button still |
| helpers.tests, samples.tests | What the tests of the page share, and what those of the rules do |

Puzzles aren't stored, so a change to the setter changes what each number gives, and so what saved
marks and shared links refer to. Run slow/every_puzzle.sh after one.

Of Stet's parts, the page uses the look, icons, widgets/shortcuts, widgets/list_keys,
widgets/tooltips and extra/undo. It leaves extra/data_table, since the log and the list are sets of
buttons in an order that the rules fix, with no columns for a player to sort or filter. It leaves
widgets/tabs, since the beaches are links with addresses, and the shortcuts' help sheet, which would
list every patch and number. It also leaves the shortcuts' sequences of two keys, which wait only a
second and a half for the second.
