.panels {
  display: grid;
  grid-template-columns: repeat(auto-fit, minmax(min(25rem, 100%), 1fr));
  gap: 1.25rem;
}

.item { display: flex; align-items: center; width: 100%; min-width: 0; }
.item p { flex: 1; line-height: 1.35; }
.item small { display: block; }
