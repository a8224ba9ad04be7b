g { stroke: var(--ink); stroke-width: 0.7; stroke-linecap: round; stroke-linejoin: round; }

.robe, .cow { fill: #fffdf6; }
.keeper, .patch { fill: #7a4c2c; }
.turban { fill: var(--anger); }
.bale { fill: #e2c15f; }
.timber { fill: none; stroke: #6d4a2c; stroke-width: 2.5; }

.onlooker { fill: currentColor; }
.clothes-0 { color: #3f5a86; }
.clothes-1 { color: #9c4a3c; }
.clothes-2 { color: #5f7a54; }
.clothes-3 { color: #c39a4b; }
.clothes-4 { color: #765a7c; }
.face { fill: #f1cfae; }
.furious .face { fill: #e5836a; }
.hat { fill: var(--ink); }
.arm { stroke: currentColor; stroke-width: 2.6; }
.pitchfork { fill: none; stroke-width: 1.3; }

.cheering .onlooker { animation: hop 0.35s ease-out 20 alternate; }
.furious .onlooker { animation: shake 0.2s 36 alternate; }

@keyframes hop {
  to { translate: 0 -3px; }
}

@keyframes shake {
  to { rotate: 8deg; }
}
