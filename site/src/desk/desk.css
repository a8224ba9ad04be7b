.paper { padding: 2px 16px 12px; border: 1px solid var(--rule); background: var(--paper); }
.panel { display: grid; grid-template-columns: minmax(0, 1fr); gap: 10px; margin: 0; padding: 10px 0 0; }
