.in-hand {
  display: grid;
  grid-template-columns: repeat(auto-fit, minmax(min(19rem, 100%), 1fr));
  gap: 1rem 2.5rem;
  align-items: center;
  border-top: 4px solid var(--tape);
}

.in-hand h2 { font-size: 1.75rem }
.eyebrow { font-size: 0.8rem; font-weight: 600; letter-spacing: 0.06em; text-transform: uppercase }
.instructions { white-space: pre-wrap; overflow-wrap: anywhere }
.measurements > li { padding: 0 }

.measurement {
  display: flex;
  align-items: center;
  gap: 0.5rem;
  width: 100%;
  padding: 0.75rem;
  border-radius: 0;
  text-align: start;
}

.measurement:hover { background: var(--muted) }
.measurement[aria-current="true"] { background: color-mix(in oklab, var(--tape) 20%, var(--background)) }
.name { flex: 1; overflow-wrap: anywhere }
.length { min-width: 4.75rem; text-align: end; white-space: nowrap }
.measurement:has(.range) { flex-wrap: wrap; row-gap: 0.25rem }
.range { flex-basis: 100%; font-size: 0.9rem; white-space: normal }
