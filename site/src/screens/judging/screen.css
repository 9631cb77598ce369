.judging {
  display: grid;
  grid-template-columns: 14.5rem minmax(0, 1fr) 22rem;
  align-content: start;
  align-items: start;
  gap: 1.4rem;
  width: min(100%, 104rem);
  margin-inline: auto;
  padding: 1.25rem clamp(0.75rem, 2vw, 1.5rem);
}

.center, .beside { display: grid; grid-template-columns: minmax(0, 1fr); gap: 0.9rem; }
.welcome { grid-column: 1 / -1; padding-block: 0.5rem; }
.welcome p { flex: 1 1 16rem; }
.no-quilts { --quilt-size: 12rem; display: grid; justify-items: center; gap: 1.25rem; padding: 3rem 1.5rem; text-align: center; }
hgroup { display: flex; flex-flow: row wrap; align-items: baseline; gap: 0 1rem; }
.muted { --gap: 1rem; font-size: 0.87rem; }

@media (width < 72rem) {
  .judging { grid-template-columns: minmax(0, 1fr) 22rem; gap: 0.9rem; }
}

@media (width < 56rem) {
  .judging { grid-template-columns: minmax(0, 1fr); }
}
