.near-names { display: block; }
p { margin: 0; }
ul { max-height: 9rem; margin: 0.35rem 0 0; overflow-y: auto; }
