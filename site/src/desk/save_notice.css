/* A browser may reopen the page where it was scrolled to, so this stays at the top of the window. */
div {
  position: sticky;
  top: 0;
  z-index: 10;
  display: flex;
  justify-content: center;
  align-items: center;
  gap: 12px;
  padding: 8px 12px;
  border-bottom: 2px solid var(--anger);
  background: var(--paper);
}

p { color: var(--anger); font-weight: 700; }
button { flex: none; }
