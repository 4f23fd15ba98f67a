fieldset { display: grid; grid-template-columns: minmax(0, 1fr); gap: 0.5rem; min-width: 0; padding: 0; border: 0 }
.planned { display: flex; flex: auto; align-items: center; gap: 0.5rem; min-width: 0 }
.planned > .yard { flex: auto; min-width: 0 }
.planned > select, .planned > button { flex: none }
.planned > select { width: auto }
.yard { overflow-wrap: anywhere }
