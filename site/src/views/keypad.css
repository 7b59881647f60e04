.keypad { display: grid; gap: .3rem; align-content: start }
.keypad:focus-visible { border-radius: 8px; outline: 2px solid var(--primary); outline-offset: 4px }
header { display: flex; align-items: center; justify-content: space-between }
h2 { font-size: 1.1rem }
h2 small { color: var(--muted-foreground); font-family: var(--font-sans); font-weight: 400; letter-spacing: 0 }
h2 .sign:not(:empty) { padding: .1rem .45rem; border-radius: 6px; background: var(--primary); color: var(--primary-foreground); font-weight: 700 }

.keys { display: grid; grid-template-columns: 3.8rem repeat(5, minmax(0, 1fr)); gap: .3rem; align-items: center }
.keys span { color: var(--muted-foreground); font-size: .88rem }
.keys button { min-height: 2rem; padding: 0; border: 1px solid var(--line); background: var(--panel); color: var(--foreground); touch-action: manipulation }
.keys.exactly button { min-height: 2.6rem; font-size: 1.25rem; font-weight: 700 }
.keys button:hover { border-color: var(--primary) }
.keys button[aria-pressed=true] { border-color: var(--primary); background: var(--primary); color: var(--primary-foreground) }
.keys.awaited span { color: var(--foreground); font-weight: 700; white-space: nowrap }
.keys.awaited button { border-color: var(--primary); box-shadow: 0 0 0 1.5px var(--primary) }
