.row-button { display: grid; grid-template-columns: minmax(0, 1fr) var(--relation-width) minmax(0, 1fr); border: 1px solid var(--line); text-align: center }
.row-button:hover { border-color: var(--muted-foreground) }
.row-button[aria-pressed=true] { border-color: var(--foreground); box-shadow: 0 0 0 1px var(--foreground) }
.caption { grid-column: 1 / -1; display: flex; justify-content: space-between }
.relation { align-self: center; font-weight: 700 }

.area { display: grid; align-content: center; border: 2px solid transparent; background: var(--paper); line-height: 1.25 }
.area small { color: var(--muted-foreground) }
.area.orange { --area: var(--orange) }
.area.blue { --area: var(--blue); border-style: dashed }
.area.sold { --area: #f0b800 }
[aria-pressed=true] .area { border-color: var(--area); background: color-mix(in srgb, var(--area) 14%, var(--panel)) }
mark { padding: 0 .2rem; border-radius: 4px; background: var(--foreground); color: var(--panel); font-weight: 700 }

/* On the card, a row is roomy and its sums are bold. Its caption is a sentence, which may wrap. */
.card-row { --relation-width: 1.8rem; gap: .3rem 0; padding: .4rem .55rem .55rem; border-radius: 12px }
.card-row .caption { gap: .5rem; font-size: .88rem; text-align: start }
.card-row .relation { font-size: 1.35rem }
.card-row .area { padding: .2rem .4rem; border-radius: 8px }
.card-row .sum { font-size: 1rem; font-weight: 600 }

@media (max-width: 36rem) {
  .card-row { padding: .25rem .4rem .4rem }
  .card-row .area { padding: 0 .2rem }
  .card-row .sum { font-size: .9rem }
}

/* An entry is one of many, so it's small and quiet at every width. */
.entry { --relation-width: 1.4rem; gap: .15rem 0; padding: .25rem .4rem .35rem; border-radius: 10px }
.entry .caption { align-items: center; color: var(--muted-foreground); font-size: .8rem; line-height: 1rem }
.entry .relation { font-size: 1.1rem }
.entry .area { padding: .1rem .2rem; border-radius: 7px; font-size: .88rem }
.entry small { font-size: .75rem }

/* In high contrast, a pressed button keeps the page's colors. A picked row takes the theme's, as the
   others do, and is told by its ring. Only its sides' borders stay orange and blue. */
@media (forced-colors: active) {
  .row-button[aria-pressed=true] { border-color: Highlight; background: ButtonFace; box-shadow: 0 0 0 3px Highlight; color: ButtonText }
  [aria-pressed=true] :is(.area, small) { background: none; color: inherit }
  [aria-pressed=true] mark { background: ButtonText; color: ButtonFace }
  .caption { forced-color-adjust: auto }
}
