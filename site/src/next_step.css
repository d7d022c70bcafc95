.banner {
  --edge: var(--primary);
  padding: 1rem 1.25rem;
  border-radius: var(--radius);
  border-inline-start: 4px solid var(--edge);
  background: color-mix(in oklab, var(--edge) 9%, var(--background));
}

.failing { --edge: var(--destructive) }
.deciding { --edge: var(--warning) }
.done { --edge: var(--success) }
.words { flex: 1 1 20rem; display: grid; gap: 0.25rem }
.words > * { margin: 0 }
.named { max-width: 100%; height: auto; padding-block: 0.35rem; white-space: normal; overflow-wrap: anywhere }
h2 { font-size: 1.15rem }

@media print {
  .banner { display: none }
}
