fieldset { display: grid; grid-template-columns: minmax(0, 1fr); gap: 0.5rem; min-width: 0; padding: 0; border: 0 }
.planned { display: flex; flex: auto; align-items: center; gap: 0.5rem; min-width: 0 }
.planned > .yard { flex: auto; min-width: 0 }
.planned > select, .planned > button { flex: none }
.planned > select { width: auto }
.yard { overflow-wrap: anywhere }

/* Code can't tell when the form is asking whose drops to keep, but its message then has buttons. */
.theirs { display: none }
.theirs.is-news, .drop-fields:has(:global(.field-error button)) ~ .theirs { display: flex }
