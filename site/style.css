@import "stet/look";

/* Navy on sailcloth, with a tape measure's yellow for whatever is to be measured next. */
@palette { color: #1c4a78; gray: warm }

:root {
  --font-heading: "Iowan Old Style", "Palatino Linotype", Palatino, Charter, Georgia, serif;
  --font-size: 15px;
  --tape: #f5c12e;

  /* A number that's lined up under a heading stays there, whatever font the reader has. */
  --font-message: ui-monospace, monospace;
}

.error-page { max-width: 36rem; margin: 3rem auto; padding-inline: 1rem }
.short-form { max-width: 28rem }
.cards { display: grid; gap: 1rem; max-width: 52rem }
.field { --gap: 0.375rem }
.field > input { width: 100% }
.panel { display: grid; grid-template-columns: minmax(0, 1fr); gap: 1.75rem; padding: 0 }
.panel > .columns { --gap: 2.5rem }
.list small { white-space: normal }
hgroup .badge { margin-inline-end: 0.25rem }
.row-link { font-weight: 600 }

/* A name may be one long word, which mustn't push a length out of view. */
h1, h2, p, dd, td.wrap, .check { overflow-wrap: anywhere }

/* A message or a reason, in the history or in the review before cutting. */
blockquote {
  margin: 0.4rem 0 0;
  padding: 0.6rem 0.9rem;
  border: 0;
  border-radius: var(--radius);
  background: color-mix(in oklab, var(--primary) 10%, var(--background));
  color: var(--foreground);
  white-space: pre-wrap;
}

blockquote.message { font-family: var(--font-message) }

@media print {
  .no-print { display: none }
}
