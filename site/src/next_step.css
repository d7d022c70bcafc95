.banner {
  --edge: var(--primary);
  padding: 1rem 1.25rem;
  border-radius: var(--radius);
  border-inline-start: 4px solid var(--edge);
  background: color-mix(in oklab, var(--edge) 9%, var(--background));
}

.failing { --edge: var(--destructive) }
.deciding { --edge: var(--warning) }
.done { --edge: var(--success) }
.words { flex: 1 1 20rem; display: grid; gap: 0.25rem }
.words > * { margin: 0 }
h2 { font-size: 1.15rem; outline: none }

@media print {
  .banner { display: none }
}
