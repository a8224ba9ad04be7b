figure {
  display: grid;
  margin: 0;
  padding: 8px;
  border: 4px double var(--tone);
  background: #fffdf6;
  box-shadow: 1px 2px 5px #33261a40;
  rotate: -1.5deg;
  text-align: center;
}

strong { color: var(--tone); font: 700 clamp(12px, 3.2vw, 17px) var(--font-heading); text-transform: uppercase; }
figcaption { min-height: 2.3em; margin: 0; color: var(--ink); font-size: 14px; font-style: italic; line-height: 1.15; }
svg { width: 100%; fill: var(--tone); }
.ground { fill: none; stroke: var(--tone); stroke-width: 1.5; }
.cloud { fill: #ddd3bb; }
.fire { fill: #e0531c; }
