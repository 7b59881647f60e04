.rules { display: grid; gap: .4rem; padding: .2rem .4rem; font-size: .9rem }
h2 { font-family: var(--font-heading); font-size: 1.15rem; font-style: italic }
ul { display: grid; gap: .35rem; margin: 0; padding-inline-start: 1.1rem }
li { margin: 0; line-height: 1.4 }
.orange { color: light-dark(#b04c00, #ffa45e) }
.blue { color: light-dark(#1f5bc4, #8db8ff) }
