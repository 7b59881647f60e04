.turn-card, .unseen { display: grid; gap: .45rem; padding: .8rem; border: 1px solid var(--line); border-radius: 16px; background: var(--panel) }
.unseen { visibility: hidden }
/* The buttons are at the top, so that a title that wraps doesn't move them. */
header { display: flex; gap: .4rem; align-items: start; margin-bottom: .15rem }
hgroup { flex: 1; gap: 0; padding-inline-start: .3rem }
h2 { font-size: 1.3rem }
hgroup p { margin: 0 }

.clue {
  display: grid;
  grid-template-columns: minmax(0, 1fr) 1.8rem minmax(0, 1fr);
  gap: .3rem 0;
  padding: .4rem .55rem .55rem;
  border: 1px solid var(--line);
  border-radius: 12px;
  text-align: center;
}
.clue:hover { border-color: var(--muted-foreground) }
.clue[aria-pressed=true] { border-color: var(--foreground); box-shadow: 0 0 0 1px var(--foreground) }
.fact { grid-column: 1 / -1; display: flex; justify-content: space-between; gap: .5rem; font-size: .88rem; text-align: start }
.relation { align-self: center; font-size: 1.35rem; font-weight: 700 }

.pan { display: grid; align-content: center; padding: .2rem .4rem; border: 2px solid transparent; border-radius: 8px; background: var(--paper); line-height: 1.25 }
.pan b { font-size: 1rem }
.pan small { color: var(--muted-foreground) }
.pan.orange { --area: var(--orange) }
.pan.blue { --area: var(--blue); border-style: dashed }
.pan.sold { --area: #f0b800 }
[aria-pressed=true] .pan { border-color: var(--area); background: color-mix(in srgb, var(--area) 14%, var(--panel)) }

@media (max-width: 36rem) {
  .turn-card, .unseen { gap: .35rem; padding: .5rem }
  header { gap: .25rem }
  h2 { font-size: 1.05rem }
  .clue { padding: .25rem .4rem .4rem }
  .pan { padding: 0 .2rem }
  .pan b { font-size: .9rem }
}

/* In high contrast, a pressed button keeps the page's colors. A picked row takes the theme's, as the
   others do, and is told by its ring. Only its sides' borders stay orange and blue. */
@media (forced-colors: active) {
  .clue[aria-pressed=true] { border-color: Highlight; background: ButtonFace; box-shadow: 0 0 0 3px Highlight; color: ButtonText }
  [aria-pressed=true] :is(.pan, small) { background: none; color: inherit }
  .fact { forced-color-adjust: auto }
}
