.answer {
  display: flex;
  flex-wrap: wrap;
  align-items: center;
  justify-content: space-between;
  gap: 1rem 2rem;
  padding: 1.25rem 1.5rem;
  border: 1px solid color-mix(in oklab, var(--mark) 40%, transparent);
  border-radius: calc(var(--radius) * 1.5);
  background: var(--soft);
}
.answer h2 { display: flex; align-items: center; gap: 0.5rem; font-size: 2.25rem; line-height: 1.15; color: var(--ink) }
.answer h2 :global(svg) { width: 1em; height: 1em }
.question { font-size: 1.2rem; font-weight: 600 }
.grounds { padding-block-start: 0.6rem }
