header { display: flex; flex-wrap: wrap; justify-content: space-between; align-items: center; gap: 2px 8px; }
h1 { margin: 0; font-size: 30px; line-height: 1.1; letter-spacing: 0; }
header p { flex-basis: 100%; color: var(--faded-ink); font-style: italic; }
.buttons { display: flex; gap: 6px; }

.help { width: min(720px, 100vw - 24px); max-width: none; }
.help h2 { font-size: 26px; outline: none; }
.help p { margin: 0 0 10px; color: var(--ink); font-size: 16px; }
.posters { display: grid; grid-template-columns: repeat(3, minmax(0, 150px)); justify-content: center; gap: 3%; margin: 14px 0 18px; }

@media (width < 520px) {
  .buttons { order: 1; }
}
