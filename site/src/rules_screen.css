.steps {
  display: grid;
  grid-template-columns: repeat(auto-fit, minmax(14rem, 1fr));
  gap: 1.25rem 2rem;
  padding: 0 0 1rem;
  color: var(--muted-foreground);
  list-style: none;
  counter-reset: step;
}

.steps li { margin: 0; counter-increment: step }
.steps h2 { margin-bottom: .35rem; color: var(--foreground); font-size: 1.05rem }
.steps h2::before { content: counter(step) ". "; color: var(--primary-text) }

.matches { max-width: 46rem; margin: 0 }
