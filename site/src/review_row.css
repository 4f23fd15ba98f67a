.review {
  display: grid;
  gap: 0.4rem;
  padding: 0.85rem 1rem;
  border: 1px solid var(--border);
  border-radius: var(--radius);
  background: var(--card);
  overflow-wrap: anywhere;
}
.review > h2, .review > p { margin-block: 0 }
.review > h2 { font-size: 1.05rem }
.review > h2 a { color: inherit; text-decoration: none }
.review > h2 a:hover { text-decoration: underline }
.headline strong { display: inline-flex; align-items: center; gap: 0.35rem; font-weight: 600 }
.new { color: white; background: var(--destructive-fill) }
.remark { padding-block-start: 0.5rem; border-block-start: 1px dashed var(--border); color: var(--muted-foreground) }
.uncounted :global(.verdict) { color: var(--muted-foreground); background: var(--secondary) }
