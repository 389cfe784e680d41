.sheets {
  display: flex;
  flex-wrap: wrap;
  align-items: center;
  gap: 0 0.5rem;
  padding: 0.2rem 0.875rem 0;
  border-bottom: 1px solid var(--border);
}

h2 { min-width: 0; margin: 0.3rem 0; font-size: 1.15rem; overflow-wrap: anywhere; }
.sheets :global([role="tablist"]) { margin: 0 0 -1px auto; }

@media (width < 46rem) {
  .sheets :global([role="tablist"]) { flex-basis: 100%; justify-content: space-between; gap: 0; }
  .sheets :global([role="tab"]) { font-size: 0.85rem; }
  button { margin-left: auto; }
}

@media print {
  button { display: none; }
}
