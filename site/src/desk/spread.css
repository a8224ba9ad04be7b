.press { display: grid; grid-template-columns: 146px minmax(0, 1fr); gap: 18px; align-items: center; }
.order { display: grid; gap: 10px; }
fieldset { display: grid; grid-template-columns: repeat(3, 1fr); gap: 6px; margin: 0; padding: 0; border: 0; }
.ways { grid-template-columns: 1fr 1fr; }

.destination { display: flex; align-items: center; gap: 8px; font-size: 16px; }
.destination span { flex: 0 0 4.6em; }
select { flex: 1; border-color: #a8916a; background-color: #fffdf6; font-size: 16px; }

#effect { min-height: 2.7em; }
strong { color: var(--anger); }

@media (width < 600px) {
  .press { grid-template-columns: minmax(0, 1fr); gap: 12px; }
  .press :global(figure) { width: 140px; justify-self: center; }
}
