.outcomes {
  display: grid;
  grid-template: auto auto 1fr / 1fr 1fr;
  gap: 0 1.5rem;
  flex: 1;
  padding: 1rem;
}

.account { display: grid; grid-row: span 3; grid-template-rows: subgrid; }
header { padding: 0.75rem 1rem; border-radius: 0.5rem; background: var(--tint); }
small { color: var(--tone); font-weight: 600; }
h3 { margin: 0 0 0.3rem; color: var(--tone); font-size: 1.5rem; line-height: 1.1; }
p { margin: 0; font-size: 0.875rem; line-height: 1.35; }
.habits { margin: 0.6rem 0; color: var(--muted-foreground); font-style: italic; }
ol { margin: 0; padding: 0; list-style: none; counter-reset: point; }

li {
  position: relative;
  margin: 0;
  padding: 0.3rem 0 0.3rem 2.1rem;
  font-size: 0.9rem;
  line-height: 1.35;
  counter-increment: point;
  break-inside: avoid;
}

li::before {
  content: counter(point);
  position: absolute;
  inset: 0.15rem auto auto 0;
  width: 1.5rem;
  height: 1.5rem;
  border: 1px solid var(--border);
  border-radius: 50%;
  color: var(--muted-foreground);
  font-size: 0.75rem;
  font-weight: 700;
  text-align: center;
  align-content: center;
  print-color-adjust: exact;
}

.differs::before { border-color: var(--tone); background: var(--tone); color: var(--card); }
li button { min-height: 0; font-size: 0.75rem; white-space: nowrap; }
.parting { margin-top: 0.25rem; padding-left: 0.5rem; border-left: 3px solid; color: var(--bad); }

.no-change {
  grid-row: span 3;
  padding: 2rem;
  border: 1px dashed var(--border);
  border-radius: 0.5rem;
  color: var(--muted-foreground);
  text-align: center;
  align-content: center;
}

@media screen {
  .outcomes { overflow-y: auto; }
}

@media screen and (width < 46rem) {
  .outcomes { display: flex; flex-direction: column; gap: 1.5rem; }
  .account { display: block; }
}

@media print {
  li button, .no-change { display: none; }
}
