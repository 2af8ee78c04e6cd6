.progress { display: block; width: 100%; height: 230px }
.rule { stroke: var(--border) }
.trend { stroke: var(--chart-1); stroke-width: 2.5 }
circle { fill: var(--chart-1); stroke: var(--card); stroke-width: 2 }
.label { fill: var(--muted-foreground); font-size: 12px }
.batch { text-anchor: middle }
.value { fill: var(--foreground); stroke: var(--card); stroke-width: 4; paint-order: stroke; font-size: 14px; font-weight: 600; text-anchor: middle }
