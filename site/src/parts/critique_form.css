.critique { display: grid; gap: 0.55rem; margin-top: 0.6rem; }
.aspect { display: flex; flex-wrap: wrap; align-items: center; justify-content: space-between; }
button { padding-inline: 0.5rem; }
button[aria-pressed="true"] { background: var(--primary); color: var(--primary-foreground); }
textarea { min-height: 6rem; }
