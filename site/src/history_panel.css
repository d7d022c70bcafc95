.history { max-width: 46rem; gap: 2rem }
li { flex-wrap: wrap; align-items: baseline; row-gap: 0.125rem }
.event { display: block; flex: 1 1 20rem; overflow-wrap: anywhere }

blockquote {
  margin: 0.4rem 0 0;
  padding: 0.6rem 0.9rem;
  border: 0;
  border-radius: var(--radius);
  background: color-mix(in oklab, var(--primary) 10%, var(--background));
  color: var(--foreground);
  white-space: pre-line;
}
