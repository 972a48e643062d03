/* The remarks have a line of their own, which stays so that no button moves. */
.tools { grid-area: tools; display: grid; grid-template: "remarks remarks" 1.1rem "pencil clock" auto / 1fr auto; align-items: center; gap: 0; margin-top: -0.25rem; font-size: 0.78rem; }
.pencil { grid-area: pencil; display: flex; flex-wrap: wrap; align-items: center; }
.clock { grid-area: clock; display: flex; }
.remarks { grid-area: remarks; display: flex; flex-wrap: wrap; justify-content: center; gap: 0 0.8em; line-height: 1; white-space: nowrap; }

button { touch-action: manipulation; }
.picture { display: flex; }
button:not(.icon) { padding-inline: 0.45rem; }
.tools button[aria-pressed="true"] { background: var(--paper); color: var(--ink); }
.sketch-beat { width: 1.3rem; color: #c3b4ff; font-weight: 700; text-align: center; }
.refusal { color: #ffb4ab; }

@media (width <= 30rem) {
  .picture { display: none; }
}
