dl { display: flex; flex-wrap: wrap; gap: 2px 18px; margin: 0; padding: 5px 0; border-top: 3px double var(--ink); }
dl > div { flex: 1 0 auto; min-width: 76px; }
dl > div:has(.gauge) { flex-grow: 3; min-width: 110px; }
dt { color: var(--faded-ink); font-size: 14px; font-weight: 400; line-height: 1.2; }
dd { display: flex; align-items: center; gap: 8px; margin: 0; font-size: 20px; font-weight: 700; line-height: 1.2; }
.alarming, .alarming dt { color: var(--anger); }

.gauge { position: relative; flex: 1; height: 10px; border: 1px solid var(--faded-ink); background: var(--paper); }
.level { display: block; height: 100%; background: var(--royal); transition: width 0.4s; }
.alarming .level { background: var(--anger); }
.mark { position: absolute; top: -4px; bottom: -4px; width: 2px; background: var(--anger); }
