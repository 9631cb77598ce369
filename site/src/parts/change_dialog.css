.consequences {
  --rosette-size: 1.7rem;
  display: grid;
  gap: 0.5rem;
  padding: 0.7rem 0.9rem;
  border: var(--stitch);
  border-radius: 0.5rem;
  background: var(--background);
}

.consequence { display: flex; align-items: center; gap: 0.75rem; line-height: 1.35; }
b { display: block; }
