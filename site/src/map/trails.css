g { pointer-events: none; stroke-linecap: round; stroke-linejoin: round; }

.trail { fill: none; stroke: var(--tone); stroke-width: 5.5; }
.faint .trail { stroke-width: 2.5; }

.draft path { fill: none; stroke: var(--tone); stroke-width: 4; stroke-dasharray: 2 8; animation: march 0.7s linear 8; }

@keyframes march {
  to { stroke-dashoffset: -10; }
}

.courier circle { fill: var(--tone); stroke: var(--paper); stroke-width: 1.5; }
.courier path { fill: none; stroke: white; stroke-width: 1.3; }
.faint .courier * { scale: 0.75; }

.ripple {
  fill: none;
  stroke: var(--tone);
  stroke-width: 3;
  opacity: 0;
  transform-box: fill-box;
  transform-origin: center;
  animation: ripple 0.9s ease-out;
}

@keyframes ripple {
  from { opacity: 1; scale: 0.2; }
}
