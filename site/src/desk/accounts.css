.ledger { max-height: max(250px, 100dvh - 560px); }
.ledger, .ledger :global(:is(table, tr, th, td)) { background: var(--paper); }
span { white-space: normal; }
b { color: var(--good); }
b.spent { color: var(--anger); }
