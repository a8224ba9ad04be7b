.game { display: grid; grid-template-columns: minmax(0, 640px); justify-content: center; gap: 8px 16px; padding: 12px; }
.overview { display: grid; grid-template-columns: minmax(0, 1fr); gap: 4px; }
.frame { border: 4px double var(--ink); background: var(--land); }
.frame :global(.zoomable-buttons) { inset: 8px auto auto 8px; flex-direction: column; }

/* In one column, the town's card is directly under the map, and the desk goes last. */
@media (width < 980px) {
  .atlas { display: contents; }
  .overview, .frame, .inset { order: -1; }
}

/* The map is as tall as the window, unless that would leave the desk too narrow. */
@media (width >= 980px) {
  .game {
    grid-template-columns: clamp(490px, (100dvh - 24px) * 680 / 830, 50vw) minmax(0, 860px);
    grid-template-rows: auto 1fr;
  }

  .atlas { position: sticky; top: 12px; grid-area: 1 / 1 / 3 / 2; align-self: start; }
  .inset { position: absolute; bottom: 12px; left: 12px; width: 43%; }
}
