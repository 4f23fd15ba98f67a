.picker { display: flex; flex-flow: row wrap; align-items: start; gap: 1rem 1.5rem }
.picker > div { display: grid; gap: 0.35rem; justify-items: start }
.picker label, .picker [role=group] > span { font-size: 0.85rem; font-weight: 500; color: var(--muted-foreground) }
.length { width: 7rem }
.length input { min-width: 0; font-weight: 600 }
.length:has(:invalid) { border-color: var(--destructive) }
