.verdict { display: grid; gap: 0.5rem; border-color: color-mix(in srgb, var(--tone) 30%, transparent); background: var(--tint); }

header { display: flex; align-items: baseline; justify-content: space-between; gap: 0.5rem; }
small { color: var(--tone); white-space: nowrap; }

.verdict h2 {
  margin: 0;
  color: var(--tone);
  font: 700 1.5rem/1.1 var(--font-heading);
  letter-spacing: 0;
  text-transform: none;
}

p { margin: 0; font-size: 0.875rem; line-height: 1.35; }
