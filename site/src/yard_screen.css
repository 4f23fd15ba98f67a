.yard-notes { display: flex; gap: 0.5rem; max-width: 50rem }
.yard-notes :global(svg) { flex: none; margin-block-start: 0.2em; color: var(--muted-foreground) }

.answers { --gap: 1.5rem }
.answers :global(section) { display: grid; grid-template-columns: minmax(0, 1fr); gap: 0.75rem }
.answers :global(h2), .answers :global(p) { margin-block: 0 }
.answers > p { max-width: none }
.evidence {
  display: grid;
  grid-template-columns: repeat(auto-fit, minmax(min(24rem, 100%), 1fr));
  gap: 1.5rem 2rem;
  align-items: start;
}

/* Reviews that don't apply lose their color, so that it can't be read as part of the answer. */
.not-applying :global(.reviews .review) { background: none }
.not-applying :global(.verdict) { color: var(--muted-foreground); background: var(--secondary) }

/* An answer to an earlier question fades, but not so soon that a quick reply flickers. */
.out-of-date { opacity: 0.35; filter: grayscale(1); transition: opacity 0.15s 0.2s, filter 0.15s 0.2s }
