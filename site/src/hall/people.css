.person { stroke: var(--ink); stroke-width: 1.7; stroke-linecap: round; stroke-linejoin: round; }
text { fill: var(--ink); stroke: none; font: 800 10px var(--font-sans); text-anchor: middle; }
.cheeks { stroke: #e2574c; stroke-width: 8; opacity: 0.25; }

/* Arms move quickly, so that what's seen keeps up with what's counted. */
.arm { transform: rotate(172deg) scaleY(0.6); transition: transform 140ms ease-out; }
.arm.raised { transform: rotate(10deg) scaleY(1.1); transition-timing-function: cubic-bezier(0.3, 1.3, 0.6, 1); }

.torso, .head { transition: transform 250ms ease-out; }
.stretching .torso { transform: translateY(-6px); }
.stretching .head, .yawning .head { transform: rotate(-9deg); }
.drowsy .head { animation: stifle 350ms ease-in-out infinite alternate; }
.gape { transform-origin: 0 8px; animation: gape 350ms ease-out; }
.prop { animation: lift 200ms ease-out; }
.peering { animation: peer 3s ease-in-out infinite alternate; }
.gavel { transform: rotate(20deg); }
.gavel.banged { animation: bang 450ms ease-out; }

@keyframes stifle { from { transform: rotate(-3deg); } to { transform: rotate(3deg) translateY(2px); } }
@keyframes gape { from { transform: scale(0.3); } }
@keyframes lift { from { transform: translateY(30px); opacity: 0; } }
@keyframes peer { from { transform: translateX(-3px) rotate(-5deg); } to { transform: translateX(3px) rotate(5deg); } }
@keyframes bang { 15%, 55% { transform: rotate(82deg); } 35% { transform: rotate(30deg); } }
