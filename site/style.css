@import "stet/look";
@import "./layout.css";

@palette { color: #35527a; gray: warm }

:root {
  --night: #1e2038;
  --ink: #2c2233;
  --faded-ink: #6b5f63;
  --paper: #fbf3df;
  --rule: #e2d4b2;
  --gold: #f0b93f;
  --immune: #b5d9ec;
  --useful: #23704f;
  --ridiculous: #b8323f;
  --memo: #fff0a8;
  --pencil: #6246c8;
  --graphite: #45474f;
  --background: var(--paper);
  --card: var(--paper);
  --popover: var(--paper);
  --radius: 12px;
  --font-heading: "Iowan Old Style", "Palatino Linotype", Palatino, Georgia, serif;
}

html, body { background: var(--night); }
h1, h2, h3, p { margin: 0; }
h2, h3 { font-family: var(--font-heading); }

.page { background: none; color: var(--paper); }
.masthead h1 { color: var(--gold); font-family: var(--font-heading); font-style: italic; font-weight: 700; }

:is(.masthead, .controls, .tools) .ghost { color: var(--paper); }
:is(.masthead, .controls, .tools) .ghost:hover { background: #ffffff1f; }

.useful { --tone: var(--useful); }
.ridiculous { --tone: var(--ridiculous); }

.sheet-of-paper, dialog { border-radius: var(--radius); background: var(--paper); color: var(--ink); }
.eyebrow { color: var(--faded-ink); font: 700 0.68rem/1.4 var(--font-sans); letter-spacing: 0.1em; text-transform: uppercase; }

/* A ridiculous item's number is square, so that color isn't the only way to tell. */
.item-number { display: grid; place-items: center; width: 1.35rem; height: 1.35rem; border-radius: 50%; background: var(--tone); color: #fff; font-size: 0.78rem; font-weight: 700; }
.ridiculous .item-number { border-radius: 3px; }

.toast { width: auto; padding-block: 0.4rem; color: var(--ink); }

.flag { flex: none; width: 1.15rem; }

@media (prefers-reduced-motion: reduce) {
  * { animation: none !important; transition: none !important; }
}
