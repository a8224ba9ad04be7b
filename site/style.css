@import "stet/look";

@palette { color: #27406b; gray: warm }

/* The page is ink on old paper, whatever the device's theme. */
:root {
  --ink: #33261a;
  --faded-ink: #6b5a42;
  --rule: #cdb98f;
  --paper: #fbf5e4;
  --land: #f3e8c8;
  --royal: #27406b;
  --route: #2f66c4;
  --anger: #b3261e;
  --good: #3d6b35;
  --font-sans: "Iowan Old Style", "Palatino Linotype", Palatino, "Liberation Serif", Georgia, serif;
  --font-heading: Didot, "Bodoni 72", "Bodoni MT", var(--font-sans);
  --font-size: 16px;
  --radius: 4px;
}

html, body, main.light { background: #eadfc2; color: var(--ink); }

p { margin: 0; line-height: 1.35; }
h3 { margin: 0; color: var(--faded-ink); font: 700 13px var(--font-sans); letter-spacing: 0.1em; text-transform: uppercase; }
[role="tab"] { font-size: clamp(14px, 3.8vw, 17px); }
dialog { background: var(--paper); color: var(--ink); }
:where(button:not(.primary, .danger, [role="tab"], th *, .sortable-handle)) { border: 1px solid #a8916a; background: #fffdf6; }
:where(button:not(.primary, .danger, [role="tab"], th *, .sortable-handle)):enabled:hover { border-color: var(--royal); background: #f6ecd0; }

/* Each kind of news has one color, wherever it's drawn. */
.tone-plain { --tone: #1f7f86; }
.tone-tall { --tone: #c9740a; }
.tone-monstrous { --tone: #7d3c98; }
.tone-bad { --tone: var(--anger); }

@media (prefers-reduced-motion: reduce) {
  svg * { animation: none !important; }
}
