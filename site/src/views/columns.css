.parties {
  display: grid;
  grid-template-columns: minmax(0, 1.15fr) minmax(0, 1.05fr) minmax(0, 0.9fr);
  border-bottom: 1px solid var(--border);
}

.party { padding: 0.5rem 0.875rem; }
.party + .party { border-left: 1px solid var(--border); }

header {
  display: flex;
  flex-wrap: wrap;
  align-items: center;
  gap: 0 0.2rem;
  margin-bottom: 0.25rem;
}

h2 { display: flex; align-items: center; gap: 0.4rem; margin: 0; font: 650 1rem var(--font-sans); }

.summary {
  flex: 1 1 0;
  margin: 0;
  color: var(--tone);
  font-size: 0.875rem;
  font-weight: 650;
  line-height: 1;
  text-align: right;
}

/* With a refund, the bank's sums need a line of their own. It's there at every step, to keep the diagram still. */
:where(.refunds) .summary { flex-basis: 100%; min-height: 2em; text-align: left; }

ul {
  height: clamp(3.25rem, var(--records) * 1.625rem, 26svh);
  margin: 0 -0.4rem;
  padding: 0;
  overflow-y: auto;
  list-style: none;
  font-size: 0.8125rem;
}

li {
  display: flex;
  align-items: center;
  gap: 0 0.4rem;
  min-height: 1.625rem;
  margin: 0;
  padding: 0 0.4rem;
  border-radius: 0.35rem;
}

code { min-width: 4ch; padding: 0; background: none; font-weight: 700; }
.detail { flex: 1; color: var(--muted-foreground); }
.nothing { color: var(--muted-foreground); font-style: italic; }
.fresh { background: var(--highlight); }
button { color: var(--muted-foreground); }
button[aria-pressed="true"] { background: var(--primary); color: var(--primary-foreground); }
.unseen { background: repeating-linear-gradient(135deg, var(--muted) 0 6px, transparent 6px 12px); }
.unseen :is(ul, .summary) { visibility: hidden; }

@media (width < 46rem) {
  .parties { grid-template-columns: repeat(3, minmax(0, 1fr)); }
  .party { padding: 0.5rem; }
  h2 { gap: 0.2rem; font-size: 0.8rem; }
  button { width: 1.5rem; min-width: 0; height: 1.5rem; min-height: 0; margin-left: auto; }
  .summary { flex-basis: 100%; min-height: 2.4em; font-size: 0.75rem; line-height: 1.2; text-align: left; }
  ul { height: clamp(4.8rem, var(--records) * 2.4rem, 26svh); font-size: 0.6875rem; }
  li { flex-wrap: wrap; align-content: center; justify-content: space-between; min-height: 2.4rem; }
  .detail { order: 1; flex-basis: 100%; }
}
