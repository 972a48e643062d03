.minutes { display: grid; gap: 0.5rem; text-align: center; }
h2 { font-size: 1.7rem; font-weight: 700; }
.rating { font-size: 2.4rem; line-height: 1; }
.nothing { font: italic 1.1rem var(--font-heading); }

ol { margin: 0; padding: 0; list-style: none; }
li { display: flex; justify-content: space-between; gap: 1rem; margin: 0; padding: 0.55rem 0; border-bottom: 1px solid var(--rule); font: 1.1rem/1.25 var(--font-heading); text-align: left; }
li b { color: var(--tone); }

.total { color: var(--faded-ink); }
.unsaved { color: var(--ridiculous); font-weight: 600; }
footer { display: flex; flex-wrap: wrap; justify-content: center; gap: 0.5rem; margin-top: 0.6rem; }
