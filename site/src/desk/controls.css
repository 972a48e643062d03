.controls { grid-area: controls; }
.controls, .dock { display: grid; gap: 0.5rem; }

.the-button {
  height: 4rem;
  border: 0;
  border-radius: 1rem;
  background: linear-gradient(#ffd873, var(--gold));
  box-shadow: 0 5px 0 #a06d14;
  color: var(--ink);
  font: 700 1.6rem var(--font-heading);
  touch-action: manipulation;
  transition: translate 80ms, box-shadow 80ms, filter 150ms;
}

.the-button:hover { filter: brightness(1.06); }
.the-button:focus-visible { outline: 2px solid var(--paper); outline-offset: 2px; }
.the-button:active, .the-button.spent { translate: 0 4px; box-shadow: 0 1px 0 #a06d14; }
.the-button.spent { filter: saturate(0.3) brightness(0.75); cursor: default; }

.allowance { display: flex; align-items: center; gap: 0.35rem; margin: 0.2rem 0.3rem 0; }
.allowance i { width: 0.75rem; height: 1rem; border: 2px solid var(--gold); border-radius: 50%; background: var(--gold); }
.allowance i.used { background: none; opacity: 0.5; }
.yawns-left { margin-left: 0.2rem; font-weight: 600; }
.key-hint { margin-left: auto; font-size: 0.85rem; }
kbd { border-radius: 4px; color: inherit; }

.extras button { padding-inline: 0.45rem; }
.extras button[aria-pressed="true"] { background: var(--paper); color: var(--ink); }
.extras { display: flex; flex-wrap: wrap; align-items: center; justify-content: space-between; }
