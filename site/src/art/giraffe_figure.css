.giraffe { stroke-linecap: round; stroke-linejoin: round; }
.hide { fill: #f3cf86; stroke: var(--ink); stroke-width: 1.1; }
.far .hide { fill: #d9ad62; }
.spots { fill: #b4642a; }
.dark { fill: var(--ink); }
.line { fill: none; stroke: var(--ink); stroke-width: 1.5; }
.mane { fill: none; stroke: #7c3f18; stroke-width: 5; }
.coat { fill: #27406b; stroke: #e2b64d; stroke-width: 1.6; }

.walking .leg { animation: stride 0.4s ease-in-out infinite alternate; }
.walking .leg.far { animation-direction: alternate-reverse; }

@keyframes stride {
  from { transform: rotate(-13deg); }
  to { transform: rotate(13deg); }
}
