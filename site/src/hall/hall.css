.hall { grid-area: hall; position: relative; justify-self: center; width: min(100%, var(--hall-width, 100%)); overflow: hidden; border-radius: var(--radius); container-type: inline-size; }
svg { display: block; width: 100%; }

.place-card rect { fill: var(--paper); stroke: var(--ink); stroke-width: 1.2; transition: fill 140ms; }
.place-card.stretching rect { fill: var(--gold); }
.place-card.immune rect { fill: var(--immune); }
.place-card text { fill: var(--ink); font: 700 11px var(--font-sans); letter-spacing: -0.2px; text-anchor: middle; }

.sightline { fill: #f6e7bd; transition: opacity 200ms; }
.sightline.blocked { opacity: 0.18; }
.thread { fill: none; stroke: #f6e7bd; stroke-width: 2.4; stroke-dasharray: 0.1 6.5; stroke-linecap: round; }

.puff { fill: var(--gold); }
.puff path { fill: none; stroke: var(--ink); stroke-width: 2; stroke-linecap: round; stroke-linejoin: round; }
