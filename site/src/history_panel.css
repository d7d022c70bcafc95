.history { max-width: 46rem; gap: 2rem }
li { display: grid; grid-template-columns: 4rem minmax(0, 1fr) auto; align-items: baseline; row-gap: 0.125rem }
.mark { justify-self: start; font-family: inherit; letter-spacing: normal }

/* A name mustn't pile accents on another entry, or reverse the words that follow it. */
.event { display: block; overflow-wrap: anywhere; overflow: clip }
.event > strong { display: inline-block }

.late { display: grid; flex: 1; gap: 0.5rem; min-width: 0 }

@media (width < 40rem) {
  li { grid-template-columns: 4rem minmax(0, 1fr) }
  time { grid-column: 2 }
}

blockquote {
  margin: 0.4rem 0 0;
  padding: 0.6rem 0.9rem;
  border: 0;
  border-radius: var(--radius);
  background: color-mix(in oklab, var(--primary) 10%, var(--background));
  color: var(--foreground);
  white-space: pre-wrap;
}

/* A number that's lined up under a heading stays there, whatever font the reader has. */
.message, textarea { font-family: ui-monospace, monospace }
