.picker { display: flex; flex-wrap: wrap; gap: .4rem .6rem; align-items: center; justify-content: center }
.levels { display: flex; flex: 1; gap: .15rem }
a { color: inherit; border-radius: 10px; text-decoration: none }
a:hover { background: var(--line) }
.levels a { display: grid; flex: 1; padding: .3rem .7rem; line-height: 1.2; text-align: center; white-space: nowrap }
.levels small { color: var(--muted-foreground); font-size: .75rem }
.levels a[aria-current] { background: var(--primary); color: var(--primary-foreground) }
.levels a[aria-current] small { color: inherit }
.numbers { display: flex; align-items: center; font-weight: 700; white-space: nowrap }
.numbers a { display: grid; place-content: center; width: 2rem; height: 2.4rem }

@media (max-width: 36rem) {
  .picker { gap: 0 }
  .levels a { padding-inline: .3rem }
}
