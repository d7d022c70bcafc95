.history { max-width: 46rem; gap: 2rem }
li { align-items: baseline }
.event { display: block; overflow-wrap: anywhere }

blockquote {
  margin: 0.4rem 0 0;
  padding: 0.6rem 0.9rem;
  border: 0;
  border-radius: var(--radius);
  background: color-mix(in oklab, var(--primary) 10%, var(--background));
  color: var(--foreground);
  white-space: pre-line;
}
