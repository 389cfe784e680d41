@import "stet/look";

@palette { color: #3b45c4; gray: warm }

:root {
  --font-size: 15px;
  --font-heading: "Iowan Old Style", Charter, Georgia, "Liberation Serif", serif;
  --paper: light-dark(#f5f2eb, #141311);
  --highlight: light-dark(#fdf4cf, #38321a);
  --bad: light-dark(#b8261c, #ff9186);
}

body { background: var(--paper); }

/* Whatever has a tone gets a color for its text, and a tint of that to stand on. */
[data-tone] { --tint: color-mix(in srgb, var(--tone) 11%, var(--card)); }
[data-tone="plain"] { --tone: light-dark(#57534b, #bab5aa); }
[data-tone="busy"] { --tone: light-dark(#1e5bb0, #8dbaff); }
[data-tone="good"] { --tone: light-dark(#17693d, #6fd69c); }
[data-tone="doubt"] { --tone: light-dark(#8f5200, #f2bb5c); }
[data-tone="bad"] { --tone: var(--bad); }

.chip {
  padding: 0.05em 0.55em;
  border-radius: 1em;
  background: var(--tint);
  color: var(--tone);
  font-size: 0.92em;
  font-weight: 600;
  white-space: nowrap;
}

.app { max-width: 96rem; margin: 0 auto; padding: 0 1rem 1rem; }

.masthead { display: flex; flex-wrap: wrap; align-items: center; gap: 0.25rem 1rem; padding: 0.75rem 0; }
.masthead h1 { margin: 0; font-size: 1.6rem; white-space: nowrap; }
.masthead em { color: var(--bad); }
.masthead > p { flex: 1 1 16rem; margin: 0; color: var(--muted-foreground); font-size: 0.875rem; }

main, aside { display: flex; flex-direction: column; gap: 0.75rem; }

.stage, .panel { border: 1px solid var(--border); border-radius: 0.75rem; background: var(--card); }
.stage { display: flex; flex-direction: column; overflow: clip; }
.stage > [role="tabpanel"] { display: flex; flex: 1; flex-direction: column; min-height: 0; margin: 0; padding: 0; }
.panel { padding: 0.875rem 1rem; }

h1, h2, h3 { font-family: var(--font-heading); }

.panel h2 {
  margin: 0 0 0.4rem;
  color: var(--muted-foreground);
  font: 700 0.75rem var(--font-sans);
  letter-spacing: 0.06em;
  text-transform: uppercase;
}

.hint { margin: 0.6rem 0 0; color: var(--muted-foreground); font-size: 0.8125rem; line-height: 1.35; }

/* On a narrow screen the verdict comes first, and the step's sentence is right below its buttons. */
@media screen and (width < 66rem) {
  aside { display: contents; }
  .verdict, .handout { order: -1; }
}

/* On a wide screen the page fills the window, and its parts scroll by themselves. */
@media screen and (width >= 66rem) {
  .app { display: flex; flex-direction: column; height: 100dvh; min-height: 36rem; }

  main {
    display: grid;
    flex: 1;
    grid-template: minmax(0, 1fr) / minmax(0, 1fr) clamp(21rem, 31vw, 25rem);
    min-height: 0;
  }

  aside { overflow-y: auto; }
}

@media print {
  body { background: none; }
  main { display: block; }
  /* A point that's moved to the next sheet pushes the last ones past the stage's end. */
  .stage { border: 0; overflow: visible; }
  aside, .toolbar, .masthead > p, [role="tablist"] { display: none; }
}
