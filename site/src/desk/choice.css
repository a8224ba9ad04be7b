.choice {
  position: relative;
  display: grid;
  grid-template-columns: 1fr;
  align-content: start;
  gap: 1px;
  padding: 7px 8px;
  border: 1px solid #a8916a;
  border-radius: var(--radius);
  background: #fffdf6;
  font-size: 16px;
  line-height: 1.2;
}

/* The whole tile is the radio button. */
.choice input { position: absolute; inset: 0; width: 100%; height: 100%; margin: 0; opacity: 0; cursor: pointer; }
.choice small { grid-column: 1; color: var(--faded-ink); font-size: 14px; line-height: 1.2; }
.choice:has(:checked) { border-color: var(--royal); background: #e3e8ef; box-shadow: inset 0 0 0 1px var(--royal); }
.choice:has(:focus-visible) { outline: 2px solid var(--royal); outline-offset: 2px; }
.choice:has(:disabled) { border-style: dashed; background: none; color: var(--faded-ink); opacity: 1; }
.choice input:disabled { cursor: not-allowed; }
