.running-order { display: grid; gap: 0.9rem; min-width: 0; }
progress { width: 100%; }
ol { display: grid; gap: 0.2rem; }
li { margin: 0; }

.contest {
  --rosette-size: 1.25rem;
  display: flex;
  align-items: center;
  gap: 2px;
  width: 100%;
  padding: 0.55rem 0.7rem;
  border: 1px solid transparent;
  border-radius: 0.5rem;
  text-align: start;
}

.contest:hover { background: var(--card); }
.contest[aria-current="true"] { border-color: var(--primary-text); background: var(--card); }
.words { display: grid; flex: 1; margin-inline-end: 0.5rem; }
.name { font: bold 1.05rem / 1.3 var(--font-heading); }
small { display: flex; align-items: center; gap: 0.2rem; color: var(--muted-foreground); }

@media (width < 72rem) {
  .running-order { grid-column: 1 / -1; gap: 0.5rem; }
  ol { display: flex; overflow-x: auto; }
  li { flex: none; }
}

/* On a phone the question comes first. */
@media (width < 40rem) {
  .running-order { order: 1; }
  ol { display: grid; }
}
