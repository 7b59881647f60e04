.coach { display: grid; grid-template-rows: auto 1fr; gap: .5rem; padding: .7rem .9rem; border: 1px solid var(--line); border-radius: 16px; background: var(--panel) }
/* The buttons go first, so that a longer message doesn't move them from under a finger. */
.message { order: 1; margin: 0; font-size: .95rem; line-height: 1.4 }
.tools { display: flex; flex-wrap: wrap; gap: .2rem; align-items: center }
.tools .primary { min-width: 6.6rem; margin-inline-end: auto }
.coach.hinting { border-color: #f0b800; background: color-mix(in srgb, #ffd43b 16%, var(--panel)) }
