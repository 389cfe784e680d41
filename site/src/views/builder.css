.builder { flex: 1; outline: none; }
ul { margin: 0; padding: 0; list-style: none; }

li {
  display: flex;
  align-items: center;
  gap: 0.3rem;
  margin: 0;
  padding: 0.3rem 0;
  border-bottom: 1px solid var(--border);
  font-size: 0.8125rem;
  line-height: 1.2;
}

li > span { display: grid; flex: 1; }
li b { font-weight: 600; }
li small { color: var(--muted-foreground); font-size: 0.75rem; }
.actions { display: grid; grid-template-columns: 1fr 1fr; gap: 0.35rem; margin-top: 0.6rem; }
.actions button { height: auto; padding: 0.35rem; font-size: 0.78rem; line-height: 1.15; white-space: normal; }
.next { box-shadow: inset 0 0 0 2px var(--primary); color: var(--primary-text); }
