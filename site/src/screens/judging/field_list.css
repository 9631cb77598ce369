.field {
  display: grid;
  grid-template-columns: repeat(auto-fill, minmax(5.2rem, 1fr));
  gap: 0.25rem;
}

.tile {
  --quilt-size: 4rem;
  display: grid;
  align-content: start;
  justify-items: center;
  gap: 0;
  width: 100%;
  padding: 0.4rem 0.1rem;
  border-radius: 0.5rem;
  line-height: 1.25;
  text-align: center;
  white-space: normal;
}

b { margin-top: 0.4rem; font-size: 0.87rem; }
.standing { color: var(--muted-foreground); font-size: 0.8rem; }
.out :global(.patchwork) { opacity: 0.4; }
.tile:hover { background: var(--card); }
.hint { margin-block: 0.3rem -0.5rem; text-align: center; }
