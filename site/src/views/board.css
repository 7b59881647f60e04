/* To keep a pressed button still, slack.stet overrides the min-height of .board and of .card-place, and
   the top of .on-the-sand. So those two must keep what's in them at their tops, and .on-the-sand has to be
   what sticks in two columns. */
.board { display: grid; grid-template-columns: minmax(0, 1fr) clamp(24rem, 38vw, 28rem); gap: 1.25rem; align-items: start }
/* The margin keeps the title in sight when the board takes the focus. */
.board { scroll-margin-top: 100vh }
.on-the-sand, .on-paper { display: grid; gap: .8rem }
.controls { display: grid; grid-template-columns: repeat(auto-fit, minmax(15rem, 1fr)); gap: .8rem 1rem }
.controls.won { display: block }
.card-place { display: grid; grid-template-columns: minmax(0, 1fr); align-items: start }
.card-place > :global(*) { grid-area: 1 / 1 }

/* The beach and the keypad stay in sight while the rest scrolls beside them. */
@media (width > 60rem) and (min-height: 36rem) {
  .on-the-sand { position: sticky; top: 1rem }
}

/* In two columns, the list is above the card and has a fixed height, so that neither moves the other. */
@media (60rem < width < 78rem) {
  .board :global(.patch-list) { height: 18rem }
}

/* Where there's room, the list has a column of its own. The beach keeps its size when the list goes. */
@media (width >= 78rem) {
  .board { grid-template-columns: minmax(0, 1fr) clamp(42.5rem, 53vw, 50rem); gap: 1rem }
  .on-paper:has(> :global(.patch-list)) { grid-template: auto auto 1fr / minmax(0, 3fr) minmax(0, 4fr); column-gap: 1rem; align-items: start }
  .board :global(.patch-list) { position: sticky; top: 1rem; grid-row: 1 / -1; max-height: max(16rem, 100dvh - 7rem) }
}

/* In one column, the turn and the keypad come straight after the beach. News of a win comes before the turn. */
@media (max-width: 60rem) {
  .board { display: flex; flex-direction: column; gap: .7rem; align-items: stretch }
  .on-the-sand, .on-paper { display: contents }
  .controls:not(.won), .board :global(.patch-list) { order: 1 }
  .board :global(.logbook), .board :global(.rules) { order: 2 }
}

/* The beach sticks to the top here, so whatever takes the focus has to stop below it. */
@media (max-width: 60rem) and (min-height: 36rem) {
  .board { --scene-height: 38svh }
  .board :global(:is(section, button, input, a, summary)) { scroll-margin-top: calc(var(--scene-height) + 1rem) }
}
