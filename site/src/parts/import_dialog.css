textarea { height: 12rem; font: 0.87rem / 1.5 ui-monospace, monospace; white-space: pre; }
