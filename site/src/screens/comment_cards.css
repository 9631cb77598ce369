.cards {
  display: grid;
  grid-template-columns: repeat(auto-fill, minmax(min(22rem, 100%), 1fr));
  gap: 1.1rem;
}

.comment-card {
  --quilt-size: 4.4rem;
  --rosette-size: 1.5rem;
  display: flex;
  flex-direction: column;
  gap: 0.7rem;
  padding: 1.2rem;
  outline: var(--stitch);
  outline-offset: -7px;
}

.top { display: flex; align-items: start; gap: 0.8rem; }
.names { flex: 1; }
.names h2 { font-size: 1.2rem; line-height: 1.2; }
.won { display: flex; flex-wrap: wrap; gap: 0.3rem 1rem; }
.won li { display: flex; align-items: center; gap: 0.4rem; margin: 0; }

.marks {
  display: grid;
  grid-template-columns: 1fr repeat(3, auto);
  gap: 0.1rem 0.7rem;
  margin: 0;
  font-size: 0.8rem;
  white-space: nowrap;
}

dt { color: inherit; font-weight: 600; }
dt, dd { margin: 0; }
dd { color: var(--muted-foreground); }
dd::before { content: "○ "; }
.given { color: var(--primary-text); font-weight: 600; }
.given::before { content: "● "; }

.comment {
  flex: 1;
  min-height: 78px;
  background: linear-gradient(transparent calc(100% - 1px), var(--thread) 0) 0 0 / 100% 26px;
  font: italic 1.05rem / 26px var(--font-heading);
  white-space: pre-line;
  print-color-adjust: exact;
}

.signature {
  display: flex;
  justify-content: space-between;
  gap: 1rem;
  color: var(--muted-foreground);
  font-size: 0.75rem;
}

/* Four cards fit on a sheet of Letter or A4. */
@media print {
  main { padding: 0; }
  .cards { grid-template-columns: repeat(2, minmax(0, 1fr)); gap: 4mm; margin: 0; }
  .comment-card { min-height: 115mm; }
  .marks { column-gap: 0.4rem; font-size: 0.72rem; }
}
