.ledger { max-height: 290px; }
span { white-space: normal; }
b { color: var(--good); }
b.spent { color: var(--anger); }
