fieldset { padding: 0; border: 0 }
.pair { display: grid; grid-template-columns: 1fr 1fr; gap: 1rem; align-items: start }

/* These are large enough to press with a glove on. */
.tiles { display: grid; grid-template-columns: 1fr 1fr; gap: 0.5rem 1rem }
.tiles label {
  position: relative;
  display: flex;
  align-items: center;
  justify-content: center;
  gap: 0.5rem;
  min-height: 3.5rem;
  border: 1px solid var(--input);
  border-radius: var(--radius);
  font-size: 1.05rem;
  font-weight: 600;
  cursor: pointer;
}
.tiles label:has(:checked) {
  color: var(--ink, var(--primary-text));
  background: var(--soft, var(--selected));
  border-color: currentColor;
  box-shadow: inset 0 0 0 1px currentColor;
}
.tiles label:has(:focus-visible) { outline: 2px solid var(--ring); outline-offset: 2px }
.tiles input { position: absolute; inset: 0; width: 100%; height: 100%; opacity: 0; cursor: inherit }

.reach { padding: 0.75rem 1rem; border-radius: var(--radius); color: var(--ink); background: var(--soft) }
