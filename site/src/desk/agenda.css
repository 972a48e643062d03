.agenda { grid-area: agenda; padding: 0.8rem 0 0.4rem; }

header { display: flex; align-items: end; justify-content: space-between; gap: 0.5rem; margin: 0 0.9rem; padding-bottom: 0.5rem; border-bottom: 3px double var(--rule); }
hgroup { display: grid; gap: 0; }
h2 { font-size: 1.25rem; font-weight: 700; }
.score { color: var(--faded-ink); font-size: 0.85rem; white-space: nowrap; }
.score strong { color: var(--ink); font: 700 1.5rem/1 var(--font-heading); }

ol { margin: 0; padding: 0; list-style: none; }
li { display: grid; grid-template-columns: auto 1fr auto; align-items: center; gap: 0.6rem; margin: 0; padding: 0.3rem 0.9rem; transition: background 200ms; }
li.next { background: #f9e3a6; }
li.passed { background: color-mix(in srgb, var(--tone) 13%, transparent); }

.motion { font: 0.97rem/1.12 var(--font-heading); }
.motion b, .worth, .passed .outcome { color: var(--tone); font-weight: 700; }
.terms { color: var(--faded-ink); font-size: 0.76rem; line-height: 1.4; }
.failed :is(.motion, .worth) { text-decoration: line-through; opacity: 0.6; }

aside { display: grid; gap: 0.5rem; margin: 1.5rem 1.4rem 1rem; padding: 0.9rem 1rem; background: var(--memo); box-shadow: 0 3px 10px #0003; rotate: -1.5deg; }
aside h3 { font-size: 1.15rem; font-weight: 700; }
aside b { color: var(--tone); }
.sketch { --tone: var(--pencil); }
