.look-picker { display: grid; align-content: start; justify-items: center; gap: 0.8rem; }
.look-picker > :global(.patchwork) { max-width: 13rem; }
.swatches { display: grid; grid-template-columns: repeat(7, 1fr); gap: 5px; width: 100%; }
button { min-height: 0; padding: 0; border-radius: 2px; }
button[aria-pressed="true"] { box-shadow: 0 0 0 1px var(--card), 0 0 0 3px var(--primary-text); }
