figure { --team: #7a6bea; display: grid; gap: 0.75rem; margin: 0 }
figcaption { color: inherit; font-size: inherit }
figcaption > * { margin: 0 }

.plot { --chart-width: calc(var(--week-count) * var(--week-width)); display: grid; grid-template-columns: auto minmax(0, 1fr); gap: 0 0.75rem }
.axis div { display: flex; align-items: center }

/* A box that runs from right to left starts out scrolled to the latest week. It's a whole number
   of weeks wide, so that its edge cuts no label. */
.scroller { width: round(down, 100%, var(--week-width)); overflow-x: auto; direction: rtl }
svg { display: block; width: 100%; min-width: var(--chart-width); max-width: none; direction: ltr; font-size: 11px }

/* This has no height unless the chart is wider than the room for it. */
.earlier { grid-column: 2; container-type: inline-size }
.earlier p { height: clamp(0px, (var(--chart-width) - 100cqw) * 1000, 1.5rem); margin: 0; overflow: hidden; font-size: 0.8rem }

.grid { stroke: var(--border) }
.gap { fill: var(--rosy); shape-rendering: crispEdges }
.date { fill: var(--muted-foreground); text-anchor: middle }
circle { fill: var(--color) }
.lead { stroke: var(--foreground); stroke-width: 2 }
circle.carried { fill: var(--card); stroke: var(--color); stroke-width: 3 }
.team { stroke: var(--team); stroke-width: 2 }
.team line { stroke-dasharray: 5 3 }

.flag line { stroke: var(--color) }
.flag text { fill: var(--foreground); font-weight: 600; text-anchor: middle }
.pole { stroke-dasharray: 2 3 }
.head-start { stroke-width: 6; stroke-linecap: round }

.legend { gap: 0.25rem 1.25rem; font-size: 0.8rem }
.legend span { display: inline-flex; align-items: center; gap: 0.4rem }
.legend i { flex: none; width: 1.4rem }
.key-lead { border-top: 2px solid var(--foreground) }
.legend .key-carried { width: 0.8rem; height: 0.8rem; border: 3px solid; border-radius: 50% }
.key-team { border-top: 2px dashed var(--team) }
.key-gap { height: 0.8rem; background: var(--rosy) }
.key-head-start { height: 6px; border-radius: 3px; background: linear-gradient(90deg, var(--amber) 50%, var(--red) 50%) }
