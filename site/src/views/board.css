.board { display: grid; grid-template-columns: minmax(0, 1fr) minmax(22rem, 28rem); gap: 1.25rem; align-items: start }
/* The margin keeps the title in sight when the board takes the focus. */
.board { scroll-margin-top: 100vh }
.on-the-sand, .on-paper { display: grid; gap: .8rem }
.controls { display: grid; grid-template-columns: repeat(auto-fit, minmax(15rem, 1fr)); gap: .8rem 1rem }
.controls.won { display: block }

/* In one column, the turn and the keypad come straight after the beach. */
@media (max-width: 60rem) {
  .board { display: flex; flex-direction: column; gap: .7rem; align-items: stretch }
  .on-the-sand, .on-paper { display: contents }
  .controls, .board :global(.patch-list) { order: 1 }
  .board :global(.logbook), .board :global(.rules) { order: 2 }
}

/* The beach sticks to the top here, so whatever takes the focus has to stop below it. */
@media (max-width: 60rem) and (min-height: 36rem) {
  .board { --scene-height: 38svh }
  .board :global(:is(section, button, input, a, summary)) { scroll-margin-top: calc(var(--scene-height) + 1rem) }
}
