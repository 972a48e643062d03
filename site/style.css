@import "stet/look";

@palette { color: #35527a; gray: warm }

:root {
  --night: #1e2038;
  --ink: #2c2233;
  --faded-ink: #6b5f63;
  --paper: #fbf3df;
  --rule: #e2d4b2;
  --gold: #f0b93f;
  --immune: #b5d9ec;
  --useful: #23704f;
  --ridiculous: #b8323f;
  --memo: #fff0a8;
  --pencil: #6246c8;
  --graphite: #45474f;
  --background: var(--paper);
  --card: var(--paper);
  --popover: var(--paper);
  --radius: 12px;
  --font-heading: "Iowan Old Style", "Palatino Linotype", Palatino, Georgia, serif;
}

html, body { background: var(--night); }
h1, h2, h3, p { margin: 0; }
h2, h3 { font-family: var(--font-heading); }

/* The width is limited by the window's height too, so that the hall and the notes fit together.
   Any narrower, and the chair's words would need a strip of their own. */
.page {
  max-width: clamp(65rem, 100dvh * 1.62 - 6.5rem, 100rem);
  margin: 0 auto;
  padding: 0 1rem 1rem;
  background: none;
  color: var(--paper);
}

.masthead { display: flex; align-items: center; justify-content: space-between; padding: 0.55rem 0; }
.masthead nav { display: flex; }
.masthead h1 { color: var(--gold); font: italic 700 1.7rem var(--font-heading); }

:is(.masthead, .controls, .tools) .ghost { color: var(--paper); }
:is(.masthead, .controls, .tools) .ghost:hover { background: #ffffff1f; }

.conference {
  display: grid;
  grid-template: "hall side" auto "notes side" 1fr "tools side" auto / minmax(0, 1fr) 21.5rem;
  gap: 0.75rem;
  min-height: min(100dvh - 4.5rem, 66rem);
}

/* However tall the hall and the notes are, the controls are on the first screen. */
.side { grid-area: side; display: grid; grid-template: "agenda" 1fr "controls" auto / minmax(0, 1fr); gap: inherit; max-height: calc(100dvh - 4.5rem); }

.useful { --tone: var(--useful); }
.ridiculous { --tone: var(--ridiculous); }

.sheet-of-paper, dialog { border-radius: var(--radius); background: var(--paper); color: var(--ink); }
.eyebrow { color: var(--faded-ink); font: 700 0.68rem/1.4 var(--font-sans); letter-spacing: 0.1em; text-transform: uppercase; }

/* A ridiculous item's number is square, so that color isn't the only way to tell. */
.item-number { display: grid; place-items: center; width: 1.35rem; height: 1.35rem; border-radius: 50%; background: var(--tone); color: #fff; font-size: 0.78rem; font-weight: 700; }
.ridiculous .item-number { border-radius: 3px; }

/* Notices stay until they're dismissed, so each layout gives them a corner that neither the top
   buttons nor the big one can be scrolled into. Stet reports a panic in #notices. */
:root { --notices-top: 0rem; --notices-width: min(46rem, 50vw + 8.5rem, 100vw - 24rem); }
.toasts, #notices {
  --toasts-inset: var(--notices-top) auto auto 0.5rem;
  inset: var(--toasts-inset);
  width: var(--notices-width);
  max-height: calc(100dvh - var(--notices-top) - var(--dock, 0rem)) !important;
  overflow-y: auto;
}
.toast { width: auto; padding-block: 0.4rem; color: var(--ink); }

.flag { flex: none; width: 1.15rem; }

@media (max-width: 56rem) {
  .page { padding: 0 0.5rem 1rem; }
  .masthead h1 { max-height: 2lh; overflow: hidden; font-size: min(1.1rem, 5vw); line-height: 1.2; }
  .masthead .ghost:not(.icon) { gap: 0.25rem; padding-inline: 0.35rem; }
  .conference { grid-template: "hall" "notes" "tools" "controls" "agenda" / minmax(0, 1fr); gap: 0.5rem; min-height: 0; }
  .side { display: contents; }
}

/* In one column, the big button is docked at the foot of the window, and the rest scrolls behind it.
   The hall is no wider than fits between the masthead and the dock. */
@media (width <= 56rem) and ((orientation: portrait) or (height > 32rem)) {
  :root { --dock: 7rem; --notices-top: 4rem; --notices-width: min(46rem, 100% - 1rem); scroll-padding-bottom: var(--dock); }
  .page { padding-bottom: calc(var(--dock) + 0.5rem); }
  .conference { --hall-width: calc((100dvh - 4.25rem - var(--speech-strip, 0rem) - var(--dock)) / 0.48); }

  @media (width <= 42rem) {
    .conference { --speech-strip: 6.2rem; }
  }
}

/* On a phone held sideways, the controls stay beside whatever is scrolled to. The hall is as wide as
   the window's height allows, once the masthead and the chair's words have had theirs. The
   notes may be wider, to have room for their counts. */
@media (orientation: landscape) and (height <= 32rem) {
  :root {
    --hall-width: calc((100dvh - 8rem) / 0.48);
    --left-column: min(max(var(--hall-width), 30rem), 100vw - 12.5rem);
    --notices-top: 3.25rem;
    --notices-width: calc(var(--left-column) - 1rem);
  }
  .page { padding: 0 0.5rem 1rem; }
  .masthead { padding: 0.2rem 0; }
  .masthead h1 { font-size: 1.1rem; }
  .conference {
    grid-template: "hall controls" "notes controls" "tools controls" "agenda controls" / minmax(0, var(--left-column)) minmax(11rem, 1fr);
    gap: 0.5rem;
    min-height: 0;
  }
  .side { display: contents; }
}

@media (prefers-reduced-motion: reduce) {
  * { animation: none !important; transition: none !important; }
}
