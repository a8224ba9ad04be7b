.plan, section, fieldset { display: grid; grid-template-columns: minmax(0, 1fr); align-content: start; gap: 6px; }
.plan { gap: 14px; }
fieldset { min-width: 0; margin: 0; padding: 0; border: 0; }
.note { color: var(--faded-ink); font-style: italic; }

.stop { display: grid; flex: 1; grid-template-columns: minmax(0, 1fr) auto auto auto; align-items: center; gap: 2px 6px; min-width: 0; }
select { border-color: #a8916a; background-color: #fffdf6; font-size: 16px; }
.stops :global(.sortable-row) { border-color: var(--rule); background: var(--paper); }
.row { --gap: 6px; flex-wrap: nowrap; }
.new { flex: 1; min-width: 0; }

.timetable :global(:is(th, td)) { height: auto; padding-block: 3px; }
.timetable, .timetable :global(:is(table, tr, th, td)) { background: var(--paper); }
span { white-space: normal; }
span :is(i, b) { display: inline-block; }
.late { color: var(--anger); font-weight: 700; }

@media (width < 520px) {
  .stop { grid-template-columns: minmax(0, 1fr) minmax(0, 1fr); }
  .timetable :global(:is(th, td)) { padding-inline: 3px; font-size: 15px; }
  .stop button { grid-area: 1 / 2; justify-self: end; }
}
