.chips { display: flex; flex-wrap: wrap; gap: 0.5rem }
.chips button { max-width: 100%; padding-block: 0.3rem; border-radius: 2rem; white-space: normal; overflow-wrap: anywhere }
.chips small { margin: 0; color: inherit; font-size: inherit; font-weight: 400; opacity: 0.8 }
.chips [aria-pressed=true] { color: var(--primary-foreground); background: var(--primary) }

small { white-space: nowrap }
.cell { display: inline-flex; width: auto; padding: 2px; border-radius: var(--radius); background: none }
.cell[aria-pressed=true], .cell:hover { box-shadow: 0 0 0 2px var(--foreground) }
