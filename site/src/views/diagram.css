header p { flex: 1 1 200px; margin: 0; font-size: 12px; color: var(--muted-foreground) }
header .key { flex: none }
.key b { margin-left: 10px; color: var(--good) }
.diagram { display: block; width: 100%; user-select: none; touch-action: pan-y pinch-zoom }
polyline, .turn { fill: none; stroke-linejoin: round; stroke-linecap: round }

.axis { font-size: 11px; fill: var(--muted-foreground) }
.hour, .level { stroke: var(--rule) }
.level { stroke-dasharray: 2 3 }
.passing .level { stroke: var(--rail); stroke-dasharray: none }
.passing .axis { font-weight: 700; fill: var(--foreground) }

.now { stroke: var(--good); opacity: 0.5 }
.overlap { fill: var(--bad); fill-opacity: 0.35; stroke: var(--bad); stroke-opacity: 0.22; stroke-width: 12; stroke-linejoin: round }
.turn { stroke: var(--car); opacity: 0.55 }
.target { fill: var(--good) }
.target.unmet { fill: var(--bad); stroke: var(--bad); stroke-opacity: 0.3; stroke-width: 7; stroke-linejoin: round }

.before { stroke: var(--rail); stroke-dasharray: 2 3 }
.path { stroke: var(--car); stroke-width: 2 }
.current .path { stroke-width: 3.5 }
.carless .path { stroke-dasharray: 4 6 }
.rushed { stroke: var(--bad); stroke-width: 5 }
.meet { fill: var(--paper); stroke: var(--good); stroke-width: 2 }
.thread text { font-size: 9.5px; font-weight: 700; fill: var(--car); stroke: var(--paper); stroke-width: 2.5; paint-order: stroke }

.handle { stroke: var(--car); stroke-opacity: 0; stroke-width: 12; cursor: ew-resize }
.handle:hover { stroke-opacity: 0.15 }
.meet, .thread text { pointer-events: none }
.crowded .thread:not(.current) text { display: none }

@media print {
  .diagram { max-height: 68mm }
  header p:not(.key) { visibility: hidden }
}
