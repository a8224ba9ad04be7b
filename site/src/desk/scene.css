figure { margin: 0; border: 1px solid var(--ink); background: var(--paper); }
svg { display: block; width: 100%; min-height: 125px; background: linear-gradient(#c3d9d8, #f6ecd0 75%); }
svg.overcast { background: linear-gradient(#97a5ae, #d5d6c8 75%); }

.ground { fill: #dcc596; stroke: #a8916a; }
.bubble { fill: #fffdf6; stroke: var(--ink); stroke-linejoin: round; }
text { fill: var(--ink); font-size: 15px; font-style: italic; text-anchor: middle; }

figcaption {
  display: flex;
  justify-content: space-between;
  align-items: center;
  gap: 12px;
  min-height: 52px;
  margin: 0;
  padding: 4px 16px;
  color: var(--ink);
  font-size: 16px;
}

p { font-style: italic; }
button { flex: none; }
