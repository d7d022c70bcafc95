.check { align-items: start; flex-wrap: nowrap }
.check > :global(svg) { flex: none; width: 1.25rem; height: 1.25rem; margin-top: 0.15rem }
.verdict { margin-top: 0.25rem; font-size: 0.9rem; font-variant-numeric: tabular-nums }
