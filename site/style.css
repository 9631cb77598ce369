@import "stet/look";

@palette { color: #9c2a3a; gray: warm }

:root {
  --font-heading: "Iowan Old Style", "Palatino Linotype", Palatino, Georgia, "Liberation Serif", serif;
  --font-size: 15px;
  --background: light-dark(#f8f3e8, #1b1816);
  --card: light-dark(#fffdf8, #262220);
  --popover: var(--card);
  --secondary: light-dark(#f0e8d7, #332e29);
  --muted: light-dark(#f1eadb, #302b27);
  --thread: light-dark(#d5c7aa, #4d453c);
  --stitch: 1px dashed var(--thread);
}

body { overflow-wrap: anywhere; }
h1, h2, h3 { font-family: var(--font-heading); letter-spacing: 0; }
h1 { font-size: 2rem; }

/* The bar ends in a row of prairie points. */
.shell > header {
  padding: 0.2rem max(clamp(0.75rem, 2vw, 1.5rem), 50% - 50.5rem) 0.6rem;
  border: 0;
  background:
    conic-gradient(from -45deg at 50% 100%, var(--primary) 90deg, var(--background) 0) 0 100% / 14px 7px repeat-x,
    var(--card);
  box-shadow: none;
}

.brand {
  --rosette-size: 1.5rem;
  font: bold 1.25rem var(--font-heading);
}

.below-bar { min-width: 0; }
.trouble { margin: 0.75rem; }
.bare { margin: 0; padding: 0; list-style: none; }

.tight { --gap: 0.35rem; }
dialog.roomy { width: min(46rem, 100vw - 1.5rem); max-width: none; }

.eyebrow {
  color: var(--muted-foreground);
  font: 600 0.72rem / 1.5 var(--font-sans);
  letter-spacing: 0.08em;
  text-transform: uppercase;
}

.panel {
  padding: 1rem 1.15rem;
  border: 1px solid var(--thread);
  border-radius: 0.6rem;
  background: var(--card);
  break-inside: avoid;
}

:is(.panel, .wall) :is(h1, h2, p) { margin: 0; }
.panel.stack { --gap: 0.65rem; align-content: start; }
.panel h2, dialog h2 { font-size: 1.3rem; }

/* The cloth that quilts are hung against, with a line of stitches round its edge. */
.wall {
  border-radius: 0.8rem;
  outline: 1.5px dashed light-dark(#b9a67f, #5d6680);
  outline-offset: -9px;
  background:
    repeating-linear-gradient(0deg, #8880 0 3px, #8888880d 3px 4px),
    repeating-linear-gradient(90deg, #8880 0 3px, #8888880d 3px 4px),
    light-dark(#efe5cf, #252a38);
}

@media print {
  :root { --background: white; --card: white; color-scheme: light; }
  .screen-only { display: none !important; }
  .wall { background: none; }
}
