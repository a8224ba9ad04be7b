/* The map is as tall as the window, unless that would leave the desk too narrow. */
.game {
  display: grid;
  grid-template-columns: min((100dvh - 24px) * 680 / 830, 50vw) minmax(0, 760px);
  justify-content: center;
  align-items: start;
  gap: 16px;
  padding: 12px;
}

.atlas { position: sticky; top: 12px; border: 4px double var(--ink); background: var(--land); }
.desk { display: grid; grid-template-columns: minmax(0, 1fr); gap: 8px; }

.atlas :global(.zoomable-buttons) { inset: 8px auto auto 8px; }
.inset { position: absolute; bottom: 10px; left: 10px; width: 44%; }
