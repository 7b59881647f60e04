.tick { display: grid; flex: none; place-content: center; width: 1rem; height: 1rem; border-radius: 50%; color: #fff }
.tick :global(svg) { width: .7rem; height: .7rem; stroke-width: 4 }
.fits { background: #8a9a8e }
.clashes { background: var(--clash); box-shadow: 0 0 0 1.5px #fff }

/* It's square where a tick is round, and the same size, so that showing it moves nothing. */
.lead { display: grid; flex: none; place-content: center; width: 1rem; height: 1rem; border-radius: 3px; background: #5f3dc4; box-shadow: 0 0 0 1.5px #fff; color: #fff }
.lead :global(svg) { width: .75rem; height: .75rem; stroke-width: 3.5 }
