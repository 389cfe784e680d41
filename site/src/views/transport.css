.transport {
  display: flex;
  align-items: center;
  gap: 0.3rem;
  padding: 0.5rem 1rem 0.5rem 0.5rem;
  border-top: 1px solid var(--border);
  background: var(--card);
}

.play { min-width: 5.75rem; }
input { flex: 1; min-width: 0; margin-left: 0.6rem; }
