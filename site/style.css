@import "stet/look";

@palette { color: #0b7fa3; gray: warm }

:root {
  --radius: 10px;
  --font-heading: "Iowan Old Style", "Palatino Linotype", Palatino, Georgia, "Liberation Serif", serif;
  --paper: light-dark(#fdf8ec, #1c1a17);
  --panel: light-dark(#fff, #292622);
  --line: light-dark(#e6dac0, #474138);
  --rosa: #d6336c;
  --milo: #0c8568;
  --rosa-text: light-dark(#c2255c, #ff8fb5);
  --milo-text: light-dark(#087a5f, #5fd9b5);
  --clash: #e03131;
  --orange: #ea6a0a;
  --blue: #2f6fe0;
  --scene-height: max(20rem, 100dvh - 18.5rem);
}

html, body { background: var(--paper) }
/* A scrollbar that came and went with the page's length would move everything sideways. */
html { overflow-y: scroll }

.masthead, main { max-width: 96rem; margin-inline: auto; padding: 1rem 1.25rem; outline: none }
.masthead { display: flex; flex-wrap: wrap; gap: .75rem 1.5rem; align-items: center; justify-content: space-between; padding-bottom: 0 }
.masthead .alert { flex-basis: 100%; margin: 0; padding-block: .2rem }
h1, .day h2 { font-family: var(--font-heading) }
h1 { font-size: 1.9rem; font-style: italic; line-height: 1.1 }
.waiting { display: grid; place-content: center; min-height: 60dvh; color: var(--muted-foreground) }

@media (max-width: 36rem) {
  .masthead, main { padding: .6rem }
  .masthead { gap: .4rem; padding-bottom: 0 }
  .masthead > * { flex: 1 1 100% }
  h1 { font-size: 1.5rem }
}
