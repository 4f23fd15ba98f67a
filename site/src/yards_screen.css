.row-link { font-weight: 600 }
small { display: block }
.summary { margin-block-start: 0.35rem }

.tally { display: flex; flex-wrap: wrap; gap: 0.5rem }
.tally button { color: var(--ink); background: var(--soft); border-radius: 2rem }
.tally button[aria-pressed=true] { box-shadow: inset 0 0 0 2px currentColor }
@media (max-width: 30rem) {
  .tally { width: 100%; gap: 0.35rem }
  .tally button { flex: auto }
  .tally :global(svg) { display: none }
}
