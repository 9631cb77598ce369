.hung {
  --quilt-shadow: 0 10px 18px -6px #0007, 0 1px 3px #0005;
  position: relative;
  display: grid;
  align-content: start;
  width: var(--hung-width, 15rem);
  min-width: 0;
  max-width: 100%;
  text-align: center;
  white-space: normal;
}

.rod {
  height: 7px;
  margin: 0 -3.5% -1px;
  border-radius: 4px;
  background: linear-gradient(#b98a55, #6f4a26);
}

.pinned {
  --rosette-size: 100%;
  position: absolute;
  top: -0.6rem;
  right: -8%;
  width: 30%;
  rotate: 7deg;
  filter: drop-shadow(0 3px 3px #0008);
}

.tag { margin-top: 0.9rem; font-size: 0.85rem; }
.title { font: bold 1.2rem / 1.25 var(--font-heading); }
.conditions { min-height: 1lh; color: var(--muted-foreground); font-size: 0.85rem; font-weight: normal; }

@media (prefers-reduced-motion: no-preference) {
  .hung { animation: hang 0.3s ease-out; }
  .pinned { animation: pin 0.45s cubic-bezier(0.3, 1.5, 0.6, 1); }
}

@keyframes hang { from { opacity: 0; translate: 0 -0.6rem; } }
@keyframes pin { from { scale: 1.7; rotate: -15deg; } }
