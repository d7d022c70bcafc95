.tape-fields { display: flex; flex-direction: row; flex-wrap: wrap; gap: 0.5rem; max-width: 24rem; border: 0; padding: 0 }
.tape-fields > .input, select { flex: 1 1 4.5rem; width: auto; min-width: 0; height: 3.25rem }
.tape-fields > :global(.field-error) { flex-basis: 100% }
input, select { font-size: 1.4rem; font-variant-numeric: tabular-nums }
.input { align-items: center; align-content: center }
.input > span { padding-inline-end: 0.5rem; font-size: 1.1rem; color: var(--muted-foreground) }
