.run-answer {
  padding: 1.25rem 1.5rem;
  border: 1px solid color-mix(in oklab, var(--mark) 40%, transparent);
  border-radius: calc(var(--radius) * 1.5);
  background: var(--soft);
  overflow-wrap: anywhere;
}
.run-answer h2 { display: flex; align-items: center; gap: 0.5rem; font-size: 2.25rem; line-height: 1.15; color: var(--ink) }
.run-answer h2 :global(svg) { width: 1em; height: 1em }
.run-answer > * { margin-block: 0 }
.run-answer p { padding-block-start: 0.6rem }
