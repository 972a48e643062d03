.paper { width: 44rem; max-width: calc(100vw - 1rem); }
header { display: flex; flex-direction: row; align-items: center; justify-content: space-between; }
h2 { font-size: 1.4rem; font-weight: 700; }
