fieldset { display: grid; grid-template-columns: repeat(auto-fit, minmax(90px, 1fr)); gap: 6px; margin: 0; padding: 0; border: 0; }
legend { margin: 0 0 4px; padding: 0; }

.booth { display: grid; grid-template-columns: minmax(0, 2fr) minmax(160px, 1fr); gap: 20px; align-items: center; }
svg { display: block; width: 100%; height: clamp(100px, 100dvh - 700px, 300px); margin-top: 6px; }
input { width: 100%; margin: 6px 0 0; }

rect { fill: currentColor; opacity: 0.35; cursor: pointer; }
rect:hover { opacity: 0.6; }
rect.chosen { opacity: 1; }
path { stroke: var(--faded-ink); vector-effect: non-scaling-stroke; pointer-events: none; }

dl { display: grid; grid-template-columns: auto 1fr; margin: 0; gap: 0; }
dt, dd { margin: 0; border-bottom: 1px dotted var(--rule); line-height: 36px; }
dt { color: var(--faded-ink); font-size: 16px; font-weight: 400; }
dd { font-size: 19px; font-weight: 700; text-align: end; }

/* The wagons' line fits in the same height, so that choosing them doesn't move the slider. */
dl:has(dt:nth-of-type(5)) :is(dt, dd) { line-height: 28.6px; }

strong, .loss { color: var(--anger); }

.mood-delighted { color: var(--good); }
.mood-doubtful { color: #8a6a12; }
.mood-angry { color: #b9500f; }
.mood-rioting { color: #941616; }

@media (width < 600px) {
  .booth { grid-template-columns: minmax(0, 1fr); gap: 4px; }
  svg { height: 100px; }
  fieldset { grid-template-columns: 1fr 1fr; }
}
