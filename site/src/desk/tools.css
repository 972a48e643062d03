.tools { grid-area: tools; display: grid; grid-template: "pencil remarks clock" / auto 1fr auto; align-items: center; gap: 0 0.5rem; font-size: 0.85rem; }
.pencil { grid-area: pencil; display: flex; align-items: center; }
.clock { grid-area: clock; display: flex; }
.remarks { grid-area: remarks; display: flex; justify-content: center; gap: 0.8em; white-space: nowrap; }

button { touch-action: manipulation; }
button:not(.icon) { padding-inline: 0.45rem; }
.tools button[aria-pressed="true"] { background: var(--paper); color: var(--ink); }
.sketch-beat { width: 1.3rem; color: #c3b4ff; font-weight: 700; text-align: center; }
.refusal { color: #ffb4ab; }
