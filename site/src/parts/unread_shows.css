.row p { flex: 1 1 16rem; }
small { display: block; }
