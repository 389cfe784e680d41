.changes { flex: 1; }
fieldset { display: block; margin: 0 0 0.35rem; padding: 0; border: 0; }
legend { margin: 0; padding: 0.15rem 0; font-size: 0.8125rem; font-weight: 650; }
small { color: var(--muted-foreground); font-size: 0.75rem; font-weight: 400; }

label {
  display: flex;
  align-items: center;
  gap: 0.45rem;
  margin: 0 -0.4rem;
  padding: 0.22rem 0.4rem;
  border-radius: 0.35rem;
  font-size: 0.8125rem;
  font-weight: 400;
  line-height: 1.2;
  cursor: pointer;
}

label:hover { background: var(--muted); }
.words { flex: 1; }
.words small { display: inline-block; }
label :global(.chip) { max-width: 11rem; text-align: center; white-space: normal; }
