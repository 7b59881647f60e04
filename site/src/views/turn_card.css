.turn-card, .unseen { display: grid; gap: .45rem; padding: .8rem; border: 1px solid var(--line); border-radius: 16px; background: var(--panel) }
.unseen { visibility: hidden }
/* The buttons are at the top, so that a title that wraps doesn't move them. */
header { display: flex; gap: .4rem; align-items: start; margin-bottom: .15rem }
hgroup { flex: 1; gap: 0; padding-inline-start: .3rem }
h2 { font-size: 1.3rem }
hgroup p { margin: 0 }

@media (max-width: 36rem) {
  .turn-card, .unseen { gap: .35rem; padding: .5rem }
  header { gap: .25rem }
  h2 { font-size: 1.05rem }
}
