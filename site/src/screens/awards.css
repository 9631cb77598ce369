.groups {
  display: grid;
  grid-template-columns: repeat(auto-fill, minmax(min(24rem, 100%), 1fr));
  gap: 1.25rem;
}

.best {
  --quilt-size: 15rem;
  --rosette-size: 7.5rem;
  display: flex;
  flex-wrap: wrap;
  align-items: center;
  justify-content: center;
  gap: 1.5rem 3rem;
  padding: 2.25rem;
}

.best-words { display: grid; gap: 0.3rem; max-width: 28rem; text-align: center; }
.best h2 { font-size: 2.4rem; line-height: 1.1; }
.by { font: italic 1.4rem var(--font-heading); }

@media print {
  .groups { grid-template-columns: 1fr 1fr; gap: 0.75rem; }
  .best { --quilt-size: 8rem; --rosette-size: 4.5rem; flex-wrap: nowrap; padding: 1.25rem; }
  .best h2 { font-size: 1.8rem; }
}
