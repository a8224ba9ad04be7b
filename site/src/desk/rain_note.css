p { color: var(--faded-ink); font-style: italic; }
