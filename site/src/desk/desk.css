.paper { padding: 2px 16px 12px; border: 1px solid var(--rule); background: var(--paper); }
.panel { display: grid; grid-template-columns: minmax(0, 1fr); gap: 10px; margin: 0; padding: 10px 0 0; }

/* On a narrow desk, the five tabs share the width, and a long name takes two lines if it must. */
@media (width < 520px) or (980px <= width < 1080px) {
  .paper { padding-inline: 10px; }
  .paper :global([role="tablist"]) { justify-content: space-between; gap: 6px; }
  .paper :global([role="tab"]) { flex: 0 1 auto; height: auto; min-width: min-content; line-height: 1.1; white-space: normal; }
}
