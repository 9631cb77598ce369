.stage {
  display: flex;
  flex-direction: column;
  align-items: center;
  justify-content: center;
  gap: 0.9rem;
  min-height: 33rem;
  padding: 1.6rem clamp(1rem, 2.5vw, 2rem);
  text-align: center;
}

h2 { font-size: clamp(1.35rem, 2.4vw, 1.8rem); }
button:not(.primary, .choice) { background: var(--card); box-shadow: 0 0 0 1px var(--thread); }

/* An empty note keeps its line, so that the buttons stay put from one quilt to the next. */
.note { min-height: 1lh; color: var(--muted-foreground); }

.calls { display: flex; flex-wrap: wrap; justify-content: center; gap: 0.75rem; }
.calls > * { min-width: 8.5rem; min-height: 3.1rem; padding-inline: 1.4rem; font-size: 1.1rem; white-space: normal; }

.pair {
  display: grid;
  grid-template-columns: minmax(0, 1fr) auto minmax(0, 1fr);
  align-items: start;
  gap: 0.25rem;
  width: min(100%, 46rem);
}

.or { align-self: center; margin-bottom: 4rem; color: var(--muted-foreground); font: italic 1.4rem var(--font-heading); }

.choice {
  --hung-width: 100%;
  padding: clamp(0.3rem, 1vw, 0.8rem);
  border-radius: 0.6rem;
  transition: translate 0.15s, background 0.15s;
}

@media (hover: hover) {
  .choice:hover { translate: 0 -4px; background: light-dark(#fff9, #fff1); }
}

.winners { display: flex; justify-content: center; gap: 1.9rem; width: 100%; padding: 0.6rem; }

@media (width < 40rem) {
  .stage { --hung-width: 11rem; min-height: 24rem; }
  .winners { --hung-width: 8rem; flex-wrap: wrap; }
}
