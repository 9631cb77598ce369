textarea { height: 12rem; font: 0.87rem / 1.5 ui-monospace, monospace; white-space: pre; }
.left-out { display: block; max-height: 9rem; margin: 0; overflow-y: auto; list-style: none; }
