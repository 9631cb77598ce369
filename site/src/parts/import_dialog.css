textarea { height: 12rem; font: 0.87rem / 1.5 ui-monospace, monospace; white-space: pre; }
.findings .alert { max-width: none; margin: 0; }
.left-out { display: block; max-height: 9rem; overflow-y: auto; list-style: none; }
.differing { display: block; }
.differing p { margin: 0; }
.differing ul { max-height: 9rem; margin: 0.35rem 0 0; overflow-y: auto; }
