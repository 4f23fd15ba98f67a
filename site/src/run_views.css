.drop {
  position: relative;
  display: grid;
  grid-template-columns: minmax(0, 1fr);
  gap: 0.5rem;
  padding: 0.85rem 1rem 0.85rem 2.75rem;
  border: 1px solid var(--border);
  border-radius: var(--radius);
  background: var(--card);
  counter-increment: drop;
}
.drop::before { content: counter(drop); position: absolute; inset: 0.9rem auto auto 1rem; color: var(--muted-foreground) }
.drop h3 { min-width: 0; margin: 0; font-size: 1.05rem; overflow-wrap: anywhere }
.light { display: inline-flex; align-items: center; gap: 0.35rem }
.by-day { color: var(--success) }
