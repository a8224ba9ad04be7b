.weather { display: flex; margin: 0; padding: 0; list-style: none; font-size: 14px; }
.weather li { display: flex; flex: 1; flex-wrap: wrap; justify-content: center; align-items: center; gap: 0 5px; margin: 0; padding: 3px 0; white-space: nowrap; }
.weather span { display: flex; color: #a9740d; }
.weather .rain { background: #dbe4e8; }
.weather .rain span { color: var(--royal); }

.choices { display: grid; grid-template-columns: repeat(auto-fit, minmax(170px, 1fr)); gap: 12px; }
section { display: grid; align-content: start; gap: 6px; }

.progress { color: var(--faded-ink); font-style: italic; }
.progress.late { color: var(--anger); font-weight: 700; }
