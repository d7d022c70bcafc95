.tape-fields { display: flex; flex-direction: row; flex-wrap: wrap; gap: 0.5rem; max-width: 27rem; border: 0; padding: 0 }

/* Each field is at least as wide as the most that it can take, and wraps if there's no room. */
.tape-fields > .input, select { flex: 1 0 auto; width: auto; height: 3.25rem }
.input > input { flex: 1 0 auto; box-sizing: content-box; width: 5.2ch; padding-inline: 0.5rem 0 }

.tape-fields > :global(.field-error) { flex-basis: 100% }
input, select { font-size: 1.4rem; font-variant-numeric: tabular-nums }
.input { align-items: center; align-content: center }
.input > span { padding-inline-end: 0.5rem; font-size: 1.1rem; color: var(--muted-foreground) }
