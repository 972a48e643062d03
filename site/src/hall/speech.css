/* The words lie over the wall. In a small hall, site/layout.css gives them a strip of their own. */
.speech { position: absolute; inset: 1.4cqw 3cqw auto; display: grid; place-items: center; min-height: 5.5cqw; }

p { position: relative; padding: 0.45em 1em; color: var(--ink); box-shadow: 0 3px 12px #0005; animation: pop 180ms ease-out; }
.memo { max-width: 54em; border-radius: 3px; background: var(--memo); font-size: max(0.82rem, 1.65cqw); line-height: 1.3; }

.bubble { border-radius: 1.2em; background: #fff; font: max(0.95rem, 2.1cqw) / 1.2 var(--font-heading); text-align: center; }
.bubble b { color: var(--tone); }
.bubble::after { content: ""; position: absolute; bottom: -0.55em; left: calc(50% - 0.5em); width: 1em; height: 0.6em; background: inherit; clip-path: polygon(0 0, 100% 0, 50% 100%); }
.ruling { font-weight: 700; }
.carried { background: #ffdf8a; }

@keyframes pop { from { scale: 0.9; } }
