@import "stet/look";

/* Navy on sailcloth, with a tape measure's yellow for whatever is to be measured next. */
@palette { color: #1c4a78; gray: warm }

:root {
  --font-heading: "Iowan Old Style", "Palatino Linotype", Palatino, Charter, Georgia, serif;
  --font-size: 15px;
  --tape: #f5c12e;
}

.short-form { max-width: 28rem }
.cards { display: grid; gap: 1rem; grid-template-columns: repeat(auto-fill, minmax(min(24rem, 100%), 1fr)); align-items: start }

.sign-in { width: 100%; max-width: 24rem; margin-inline: auto }
.signed-out { visibility: hidden }
.sign-in-again { width: 26rem; border: 0; background: none; box-shadow: none }
.sign-in-again[open] { display: grid; gap: 1rem }
.sign-in-again > .row { order: -1 }
.sign-in-again::backdrop { background: var(--background) }
fieldset[name=code] { display: contents }
.field { --gap: 0.375rem }
.panel { --gap: 1.5rem; padding: 0 }
.panel > * { --gap: initial }

@media print {
  .no-print { display: none }
}
