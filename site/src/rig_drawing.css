.rig { width: 100%; max-height: 20rem; margin-inline: auto }
path { fill: none; stroke-linecap: round; stroke-linejoin: round }
.cloth { fill: color-mix(in oklab, var(--primary) 7%, var(--card)); stroke: var(--border) }
.hull { fill: color-mix(in oklab, var(--primary) 18%, var(--card)) }
.wire { stroke: var(--muted-foreground); stroke-width: 1 }
.spar { stroke: var(--muted-foreground); stroke-width: 3.5 }
.fitting { stroke: var(--foreground); stroke-width: 3.5; stroke-linecap: butt }
.water { stroke: var(--primary-text); stroke-width: 2; opacity: 0.5 }
.tape-edge { stroke: #5c4700; stroke-width: 8.5 }
.tape { stroke: var(--tape); stroke-width: 7 }
.tape-marks { stroke: #5c4700; stroke-width: 3; stroke-dasharray: 0.8 5.2 }
circle { fill: var(--card); stroke: var(--foreground); stroke-width: 2 }

text {
  fill: var(--foreground);
  stroke: var(--card);
  stroke-width: 4;
  stroke-linejoin: round;
  paint-order: stroke;
  font-size: 13px;
  font-weight: 600;
}
