.history { max-width: 46rem; gap: 2rem }
li { display: grid; grid-template-columns: 4rem minmax(0, 1fr) auto; align-items: baseline; row-gap: 0.125rem }
.mark { justify-self: start; font-family: inherit; letter-spacing: normal }

/* A name mustn't pile accents on another entry, or reverse the words that follow it. */
.event { display: block; overflow-wrap: anywhere; overflow: clip }
.event > strong { display: inline-block }

@media (width < 40rem) {
  li { grid-template-columns: 4rem minmax(0, 1fr) }
  time { grid-column: 2 }
}

/* A message is typed in the font that it's shown in. */
textarea { font-family: var(--font-message) }
