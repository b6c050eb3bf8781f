/* The labels are drawn outside the picture, in this padding. */
.chart { height: 16rem; margin: 0; padding: 1.5rem 2.5rem 1.75rem; font-size: 0.75rem }
.chart.is-small { height: 11rem }
.hollow-note { margin: 0; font-size: 0.75rem }

svg { display: block; width: 100%; height: 100%; overflow: visible }
text { fill: var(--muted-foreground); font-variant-numeric: tabular-nums }
.grid { stroke: var(--border) }
.adoption { stroke: var(--muted-foreground); stroke-dasharray: 2 3 }

.zone { fill: var(--destructive); opacity: 0.08 }
.limit-label { fill: var(--destructive); font-weight: 600 }

/* Blending makes the line stand out where it runs over dots, even red ones. */
.limit { stroke: var(--destructive); stroke-width: 2; stroke-dasharray: 6 3; mix-blend-mode: multiply }
@media (prefers-color-scheme: dark) {
  .limit { mix-blend-mode: screen }
}

polyline {
  fill: none;
  stroke: var(--primary-text);
  stroke-width: 1.5;
  stroke-linejoin: round;
  opacity: 0.55;
  vector-effect: non-scaling-stroke;
}

.dots { fill: none; stroke-linecap: round; vector-effect: non-scaling-stroke }
.rims { stroke: var(--muted-foreground); stroke-width: 9.5 }
.hollows { stroke: var(--card); stroke-width: 6.5 }
.solids { stroke: var(--primary-text); stroke-width: 8 }
.crossings { stroke: var(--destructive); stroke-width: 11 }
circle { fill: transparent; stroke: transparent; stroke-width: 1.5 }
