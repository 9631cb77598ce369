.ribbon-line {
  --quilt-size: 3.1rem;
  --rosette-size: 2.4rem;
  display: flex;
  align-items: center;
  gap: 0.75rem;
  margin: 0;
  padding-block: 0.55rem;
  break-inside: avoid;
}

.ribbon-line + .ribbon-line { border-top: var(--stitch); }
.ribbon-words { flex: 1; min-width: 0; line-height: 1.35; }
.winner { font-weight: 600; }
