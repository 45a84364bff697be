.chart { margin: 0; min-width: 0 }

figcaption {
  margin: 0.45rem 0 0.6rem;
  color: var(--muted-foreground);
  font-size: 0.72rem;
  font-weight: 700;
  letter-spacing: 0.08em;
  text-transform: uppercase;
}

svg { display: block; width: 100%; overflow: visible; fill: var(--foreground) }
g { fill: var(--ink); transition: opacity 0.15s }
.dimmed { opacity: 0.2 }

.grid { stroke: var(--rule) }
.axis { stroke: var(--muted-foreground) }
.tick { fill: var(--muted-foreground); font-size: 10.5px }
.time { text-anchor: middle }

.bar { fill: none; stroke: var(--foreground); stroke-width: 1.3; stroke-linejoin: round }
.lift { stroke: var(--background) }

.leader { fill: none; stroke: var(--muted-foreground); stroke-width: 0.7 }
.note { font: italic 12px "Times New Roman", "Liberation Serif", serif }
.title { font-style: normal; font-weight: 700 }

.lane { stroke: var(--ink); stroke-width: 0.8 }
.lane-name { font-size: 11px }
.late { text-anchor: end }
.call { fill: var(--background); stroke: var(--ink); stroke-width: 1.4 }
.kept { fill: none; stroke: var(--muted-foreground); stroke-dasharray: 2 2; opacity: 0.6 }
.latest { stroke: var(--relief); stroke-width: 1; stroke-dasharray: 5 3 }
