/* Where the page's parts go. Every window gets just one of three layouts:

     Sideways     It's wider than it's high, and 32rem high at most, like a phone on its side.
     One column   Any other window that's 56rem wide at most.
     Wide         The rest.

   No other sheet asks which layout applies. A part's own sheet is loaded after this one, so a rule
   here that overrides one of its rules begins with .conference, to outweigh it. */

:root {
  /* The hall's height over its width, which has to match those in src/hall/seating.stet. */
  --hall-shape: 0.48;

  /* The height of the strip that the chair's words get in a small hall. */
  --speech-strip: 6.2rem;
}

/* ---- What the layouts start from */

/* The width is limited by the window's height too, so that the hall and the notes fit together.
   Under 65rem, the wide layout's hall would be small enough to need the strip. */
.page { max-width: clamp(65rem, 100dvh * 1.62 - 6.5rem, 100rem); margin: 0 auto; padding: 0 0.5rem 1rem; }

.masthead { display: flex; align-items: center; justify-content: space-between; padding: 0.55rem 0; }
.masthead nav { display: flex; }
.masthead h1 { font-size: 1.7rem; line-height: normal; }

/* The title may wrap, so that the top buttons stay on one row. */
@media (width <= 56rem) {
  .masthead h1 { max-height: 2lh; overflow: hidden; font-size: min(1.1rem, 5vw); line-height: 1.2; }
  .masthead .ghost:not(.icon) { gap: 0.25rem; padding-inline: 0.35rem; }
}

.conference { display: grid; gap: 0.5rem; }
.side { display: contents; }

/* A hall that's 40rem wide at most is small. The words would cover its delegates, so they get a
   strip above them. The sums for --hall-width below allow for that. */
@container (width <= 40rem) {
  .conference .speech { position: static; min-height: var(--speech-strip); padding: 0.3rem 0.5rem; background: #d3b985; }
  .conference .memo { padding: 0.3em 0.6em; font-size: 0.78rem; line-height: 1.25; }
}

/* Notices stay until they're dismissed, so each layout gives them a corner that neither the top
   buttons nor the big one can be scrolled into. Stet reports a panic in #notices. Its toasts have a
   max-height in their style attribute, which only !important overrides. */
.toasts, #notices {
  --toasts-inset: var(--notices-top) auto auto 0.5rem;
  inset: var(--toasts-inset);
  width: var(--notices-width);
  max-height: calc(100dvh - var(--notices-top) - var(--dock, 0rem)) !important;
  overflow-y: auto;
}

/* ---- Wide: the agenda is beside the hall, with the big button under it */

@media (width > 56rem) and (height > 32rem) {
  /* Notices stop short of the 21.5rem side column, whether the page is centered or fills the window. */
  :root { --notices-top: 0rem; --notices-width: min(46rem, 50vw + 8.5rem, 100vw - 24rem); }
  .page { padding-inline: 1rem; }

  /* The masthead and the page's padding take up to 4.5rem of the window's height. */
  .conference {
    --first-screen: calc(100dvh - 4.5rem);
    grid-template: "hall side" auto "notes side" 1fr "tools side" auto / minmax(0, 1fr) 21.5rem;
    gap: 0.75rem;
    min-height: min(var(--first-screen), 66rem);
  }

  /* However tall the hall and the notes are, the controls are on the first screen. A long agenda
     scrolls, so that it can't push them out. */
  .side { grid-area: side; display: grid; grid-template: "agenda" 1fr "controls" auto / minmax(0, 1fr); gap: inherit; max-height: var(--first-screen); }
  .agenda { contain: size; overflow-y: auto; }

  /* Only here is there room for the remarks between the tools' buttons. */
  @media (width > 62rem) {
    .conference .tools { grid-template: "pencil remarks clock" / auto 1fr auto; gap: 0 0.5rem; margin-top: 0; font-size: 0.85rem; }
  }
}

/* ---- One column: the big button is docked at the window's foot, and the rest scrolls behind it */

@media (width <= 56rem) and ((orientation: portrait) or (height > 32rem)) {
  /* The dock has to hold the big button and the count of yawns, from src/desk/controls.css. Notices
     lie between it and the masthead, which is just under 4rem high when its title wraps. */
  :root { --dock: 7rem; --notices-top: 4rem; --notices-width: min(46rem, 100% - 1rem); scroll-padding-bottom: var(--dock); }
  .page { padding-bottom: calc(var(--dock) + 0.5rem); }

  /* The hall is no wider than fits between the dock and 4.25rem for the masthead. */
  .conference {
    --above-hall: 4.25rem;
    --hall-width: calc((100dvh - var(--above-hall) - var(--dock)) / var(--hall-shape));
    grid-template: "hall" "notes" "tools" "controls" "agenda" / minmax(0, 1fr);
  }

  /* The hall is small here: 42rem is its 40rem, the page's padding and a scroll bar. */
  @media (width <= 42rem) {
    .conference { --above-hall: calc(4.25rem + var(--speech-strip)); }
  }

  /* On paper, a fixed dock would be repeated on every sheet, over the agenda. */
  @media screen {
    .dock { position: fixed; inset: auto 0 0; z-index: 1; align-content: start; height: var(--dock); padding: 0.5rem 0.5rem 0; background: var(--night); box-shadow: 0 -1px 0 #ffffff2e; }
  }
}

/* ---- Sideways: the controls stay beside whatever is scrolled to */

@media (orientation: landscape) and (height <= 32rem) {
  /* The hall is as wide as the window's height allows, after the strip and 3.5rem for the masthead.
     The notes may be wider, to have room for their counts. That leaves at least 12.5rem, which is
     the controls' 11rem, the gap and the page's padding. */
  :root {
    --speech-strip: 4.5rem;
    --hall-width: calc((100dvh - 3.5rem - var(--speech-strip)) / var(--hall-shape));
    --left-column: min(max(var(--hall-width), 30rem), 100vw - 12.5rem);
    --notices-top: 3.25rem;
    --notices-width: calc(var(--left-column) - 1rem);
  }
  .masthead { padding: 0.2rem 0; }
  .masthead h1 { font-size: 1.1rem; }
  .conference { grid-template: "hall controls" "notes controls" "tools controls" "agenda controls" / minmax(0, var(--left-column)) minmax(11rem, 1fr); }

  .controls { position: sticky; top: 0.5rem; align-self: start; }
  .conference .the-button { height: 35dvh; white-space: normal; }
  .conference .key-hint { display: none; }
  .conference .extras { display: grid; grid-template-columns: 1fr 1fr; }
  .conference .count { padding-inline: 0.2em; }

  /* A small hall's strip is lower here, so its words are set tighter. */
  @container (width <= 40rem) {
    .conference .speech { padding-block: 0; }
    .conference .memo { padding-block: 0.2em; font-size: 0.72rem; }
  }
}
