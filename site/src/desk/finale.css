article { display: grid; gap: 10px; padding: 2px 12px; text-align: center; }
h2 { margin: 0; padding: 8px 0; border-block: 1px solid var(--ink); font-size: clamp(24px, 4vw, 34px); }

dl { display: grid; grid-template-columns: repeat(3, 1fr); gap: 4px; margin: 0; }
dt, dd { margin: 0; color: var(--faded-ink); font-size: 14px; font-weight: 400; line-height: 1.2; }
dt + dd { color: var(--good); font-size: clamp(20px, 4vw, 28px); font-weight: 700; }
.short dt + dd { color: var(--anger); }

footer { display: flex; flex-wrap: wrap; justify-content: center; gap: 8px; }
