.sheet-row { display: flex; flex: 1; flex-wrap: nowrap; align-items: center; gap: 0.25rem; min-width: 0 }
.sheet-row > div { display: grid; flex: 1; min-width: 0; overflow-wrap: anywhere }
.range { overflow-wrap: normal }

/* A dialog that's taller than the window scrolls under its buttons. */
section :global(dialog) { padding-bottom: 0; scroll-padding-bottom: 6rem }

section :global(dialog footer) {
  position: sticky;
  bottom: 0;
  padding-block: 0.75rem 1.25rem;
  background: var(--popover);
}

section :global(dialog footer ~ *) { margin-bottom: 1.25rem }
