.notes { grid-area: notes; display: grid; grid-template: 1fr auto / 7.2rem 1fr; padding: 0.6rem 0.9rem 0.5rem; font-size: 0.78rem; line-height: 1; }

/* The counts take the same room in two rows or three, so that nothing moves under a finger. */
.notes { --tallies: 3.375rem; --tally-rows: 2; }
.notes.has-plan { --tally-rows: 3; }

/* The two columns line up because their rows stretch in the same way. */
.labels, .chart { position: relative; display: flex; flex-direction: column; min-width: 0; white-space: nowrap; }
.labels > * { display: flex; align-items: center; justify-content: start; gap: 0.4rem; }
.heading { flex: 0 0 1.4rem; }
.lane { position: relative; flex: 1 0 auto; height: 1rem; }
.lane:nth-child(even) { background: #8a6d2f12; }
.tally { position: relative; flex: 0 0 calc(var(--tallies) / var(--tally-rows)); font-weight: 700; }
.own { font-weight: 700; }
.as-planned { color: var(--graphite); font-style: italic; }
.sketched { color: var(--pencil); }
.chart { touch-action: pan-y pinch-zoom; }
.chart svg { position: absolute; width: 100%; height: 100%; }

.vote { position: absolute; top: 0.7rem; bottom: var(--tallies); background: color-mix(in srgb, var(--tone) 24%, transparent); }
.vote .item-number { position: absolute; left: 50%; translate: -50% -50%; }
.playhead { position: absolute; top: 1.4rem; bottom: var(--tallies); border-right: 2px solid var(--ink); background: #fbf3df70; }

rect { fill: var(--fill); stroke: var(--edge, none); vector-effect: non-scaling-stroke; }
.yawn { --fill: var(--ink); }
.delay { --fill: #a06d14; }
.stretch { --fill: var(--gold); --edge: #a06d14; }
.immunity { --fill: #86bddb; }
.reading { --fill: #6b5f6338; }
.planned { --fill: #45474f59; --edge: var(--graphite); }
.sketch { --fill: #6246c830; --edge: var(--pencil); stroke-dasharray: 3 2; }
.cursor { --fill: none; --edge: var(--ink); stroke-dasharray: 1 2; }
.preempted { opacity: 0.4; }
.seconder { width: 0.7rem; height: 0.7rem; border: 2px solid var(--useful); border-radius: 50%; }
.hint { color: #a06d14; font-size: 1.2em; }
.lane :is(.seconder, .hint) { position: absolute; top: 50%; translate: -50% -50%; }

.mark { position: absolute; inset-block: 12%; border: 1px solid var(--graphite); background: #45474f59; color: var(--graphite); }
.mark b { position: absolute; top: 50%; left: 100%; padding-inline: 0.2em; translate: 0 -50%; }
.mark.crowded b { right: 100%; left: auto; }
.mark:is(.used, .missed) { opacity: 0.6; }
.mark.crossed_out { --graphite: var(--ridiculous); background: linear-gradient(to top right, #0000 42%, var(--graphite) 0 58%, #0000 0), linear-gradient(to top left, #0000 42%, var(--graphite) 0 58%, #0000 0); }
.mark.crossed_out b { text-decoration: line-through; }

/* A row is shared out among its counts' places, and none gets less than its count needs. The spaces
   before and after a count shrink equally, which centers it on its column until one has run out. */
.chart .tally, .place { display: flex; align-items: center; min-height: 0; }
.place { --beats: calc(var(--before) + var(--after)); flex: var(--beats); }
.place::before { content: ""; flex: 0 var(--after) calc(100% * var(--before) / var(--beats)); }
.place::after { content: ""; flex: 0 var(--before) calc(100% * var(--after) / var(--beats)); }
.count { flex: none; margin-inline: 0.5px; padding: 0.2em 0.4em; border-radius: 1em; }
.count.passes { background: var(--tone); color: #fff; }

.legend { grid-column: 1 / -1; display: flex; flex-wrap: wrap; justify-content: end; gap: 0.3em 1.2em; padding-top: 0.35rem; color: var(--faded-ink); font-size: 0.92em; }
.legend span { display: flex; align-items: center; gap: 0.35em; }
.legend i:not(.seconder) { width: 1.1rem; height: 0.55rem; border: 1px solid var(--edge, transparent); background: var(--fill); }
.legend i.delay { height: 2px; }
.legend i.immunity { height: 4px; }
.legend i.sketch { border-style: dashed; }

@media (width <= 40rem) {
  .notes { --tallies: 2.8125rem; grid-template-columns: 5.4rem 1fr; padding: 0.4rem; font-size: 0.64rem; }
  .lane { height: 0.85rem; }
  .labels > * { gap: 0.2rem; }
  .eyebrow { letter-spacing: 0; }
  .vote .item-number { width: 1rem; height: 1rem; font-size: 0.65rem; }
  .count { padding-inline: 0.2em; }
}
