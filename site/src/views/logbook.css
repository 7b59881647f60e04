.logbook { container-type: inline-size; display: grid; gap: .45rem }
.day { display: grid; grid-template-columns: 2.7rem repeat(4, minmax(0, 1fr)); gap: .35rem; align-items: center }
h2 { font-size: .95rem; font-style: italic; white-space: nowrap }

.turn {
  position: relative;
  display: grid;
  justify-content: start;
  gap: 0;
  padding: .3rem .5rem;
  border: 1px solid var(--line);
  border-radius: 8px;
  background: var(--panel);
  line-height: 1.2;
  text-align: start;
  white-space: nowrap;
}
.turn.rosa { --seller: var(--rosa); --seller-text: var(--rosa-text) }
.turn.milo { --seller: var(--milo); --seller-text: var(--milo-text) }
.turn small { color: var(--seller-text); font-size: .75rem; font-weight: 700 }
.turn:hover { border-color: var(--seller) }
.turn[aria-pressed=true] { border-color: var(--seller); background: var(--seller); color: #fff }
.turn[aria-pressed=true] small { color: inherit }
.turn.fits:not([aria-pressed=true]) { background: none }
.turn.fits:not([aria-pressed=true]) b { color: var(--muted-foreground); font-weight: 400 }
.turn.clashes { outline: 2px solid var(--clash); outline-offset: -1px }
.corner { position: absolute; inset: auto .25rem .25rem auto; display: flex }
.edge { position: absolute; inset: .55rem -.15rem auto auto; display: flex }
.edge + .corner { bottom: -.25rem }

.takings {
  position: absolute;
  inset: -.45rem -.25rem auto auto;
  padding: .05rem .35rem;
  border-radius: 1rem;
  background: #ffd43b;
  color: #3d2c00;
  font-size: .72rem;
  font-weight: 700;
  rotate: 4deg;
}

@media (max-width: 36rem) {
  .logbook { margin-top: .3rem }
}

@container (max-width: 26rem) {
  .day { grid-template-columns: 2.4rem repeat(4, minmax(0, 1fr)); gap: .25rem }
  .turn { padding-inline: .35rem; font-size: .8rem }
  .corner { right: .15rem }
}
