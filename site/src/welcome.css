.welcome {
  display: grid;
  grid-template-columns: repeat(auto-fit, minmax(min(20rem, 100%), 1fr));
  gap: 2rem 4rem;
  align-items: center;
  align-content: center;
  max-width: 62rem;
  min-height: 100dvh;
  margin-inline: auto;
  padding: 1.5rem;
}

h1 { font-size: clamp(2rem, 5vw, 2.75rem); line-height: 1.1; color: var(--primary-text) }
p { font-size: 1.1rem }
ol { display: grid; gap: 0.4rem; color: var(--muted-foreground) }

@media (max-width: 46rem) {
  .picture { display: none }
}
