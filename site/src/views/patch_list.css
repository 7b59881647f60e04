.patch-list { display: grid; grid-template-rows: auto minmax(0, 1fr); overflow: hidden; border: 1px solid var(--line); border-radius: 16px; outline: none; background: var(--panel) }
header { display: flex; gap: .5rem; align-items: center; justify-content: space-between; padding: .6rem .8rem .3rem }
h2 { margin: 0; font-size: 1.1rem; white-space: nowrap }
label { gap: .4rem; margin: 0; font-size: .88rem; white-space: nowrap }
.entries { display: grid; grid-auto-rows: max-content; overflow-y: auto; gap: .35rem; align-content: start; padding: .25rem .5rem .5rem }
