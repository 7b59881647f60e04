.patch-list { display: grid; grid-template-rows: auto minmax(0, 1fr); overflow: hidden; border: 1px solid var(--line); border-radius: 16px; outline: none; background: var(--panel) }
header { display: flex; gap: .5rem; align-items: center; justify-content: space-between; padding: .6rem .8rem .3rem }
h2 { margin: 0; font-size: 1.1rem; white-space: nowrap }
label { gap: .4rem; margin: 0; font-size: .88rem; white-space: nowrap }
.mentions { display: grid; grid-auto-rows: max-content; overflow-y: auto; gap: .35rem; align-content: start; padding: .25rem .5rem .5rem }

.mention {
  display: grid;
  grid-template-columns: minmax(0, 1fr) 1.4rem minmax(0, 1fr);
  gap: .15rem 0;
  padding: .25rem .4rem .35rem;
  border: 1px solid var(--line);
  border-radius: 10px;
  text-align: center;
}
.mention:hover { border-color: var(--muted-foreground) }
.mention[aria-pressed=true] { border-color: var(--foreground); box-shadow: 0 0 0 1px var(--foreground) }
.place { grid-column: 1 / -1; display: flex; align-items: center; justify-content: space-between; color: var(--muted-foreground); font-size: .8rem; line-height: 1rem }
.versus { align-self: center; font-size: 1.1rem; font-weight: 700 }

.area { display: grid; align-content: center; padding: .1rem .2rem; border: 2px solid transparent; border-radius: 7px; background: var(--paper); font-size: .88rem; line-height: 1.25 }
.area small { color: var(--muted-foreground); font-size: .75rem }
.area.orange { --area: var(--orange) }
.area.blue { --area: var(--blue); border-style: dashed }
.area.sold { --area: #f0b800 }
[aria-pressed=true] .area { border-color: var(--area); background: color-mix(in srgb, var(--area) 14%, var(--panel)) }
mark { padding: 0 .2rem; border-radius: 4px; background: var(--foreground); color: var(--panel); font-weight: 700 }

/* In high contrast, a picked entry is drawn as a picked row is on the card. */
@media (forced-colors: active) {
  .mention[aria-pressed=true] { border-color: Highlight; background: ButtonFace; box-shadow: 0 0 0 3px Highlight; color: ButtonText }
  [aria-pressed=true] :is(.area, small) { background: none; color: inherit }
  [aria-pressed=true] mark { background: ButtonText; color: ButtonFace }
  .place { forced-color-adjust: auto }
}
