.set-aside { display: flex; gap: 0.4rem; margin-block: 0; font-weight: 600; color: var(--warning) }
.set-aside :global(svg) { flex: none; margin-block-start: 0.2em }
