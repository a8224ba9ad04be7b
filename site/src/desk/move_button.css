.move {
  display: grid;
  grid-template-columns: 1fr auto;
  gap: 1px 10px;
  width: 100%;
  height: auto;
  padding: 7px 10px;
  font-size: 16px;
  line-height: 1.2;
  text-align: start;
  white-space: normal;
}

.move:disabled { opacity: 0.6; }
.cost { font-weight: 400; white-space: nowrap; }
.move:has(.on-route) { border-color: var(--royal); box-shadow: inset 4px 0 var(--royal); }
.on-route { color: var(--royal); font-size: 14px; font-style: italic; white-space: nowrap; }
small { grid-column: 1 / -1; color: inherit; font-size: 14px; font-weight: 400; opacity: 0.85; }
