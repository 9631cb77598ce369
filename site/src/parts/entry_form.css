.details { display: grid; grid-template-columns: minmax(0, 1fr) 15rem; align-items: start; gap: 1.5rem; }
.pair { display: grid; grid-template-columns: 6rem minmax(0, 1fr); gap: 0.75rem; }

@media (width < 40rem) {
  .details { grid-template-columns: minmax(0, 1fr); }
}
