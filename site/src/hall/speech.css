.speech { position: absolute; inset: 1.4cqw 3cqw auto; display: grid; place-items: center; min-height: 5.5cqw; }

p { position: relative; padding: 0.45em 1em; color: var(--ink); box-shadow: 0 3px 12px #0005; animation: pop 180ms ease-out; }
.memo { max-width: 54em; border-radius: 3px; background: var(--memo); font-size: max(0.82rem, 1.65cqw); line-height: 1.3; }

.bubble { border-radius: 1.2em; background: #fff; font: max(0.95rem, 2.1cqw) / 1.2 var(--font-heading); text-align: center; }
.bubble b { color: var(--tone); }
.bubble::after { content: ""; position: absolute; bottom: -0.55em; left: calc(50% - 0.5em); width: 1em; height: 0.6em; background: inherit; clip-path: polygon(0 0, 100% 0, 50% 100%); }
.ruling { font-weight: 700; }
.carried { background: #ffdf8a; }

@keyframes pop { from { scale: 0.9; } }

/* On a phone the words would cover the delegates, so they get a strip of their own. */
@container (max-width: 40rem) {
  .speech { position: static; min-height: 6.2rem; padding: 0.3rem 0.5rem; background: #d3b985; }
  .memo { padding: 0.3em 0.6em; font-size: 0.78rem; line-height: 1.25; }

  @media (orientation: landscape) and (height <= 32rem) {
    .speech { min-height: 4.5rem; padding-block: 0; }
    .memo { padding-block: 0.2em; font-size: 0.72rem; }
  }
}
