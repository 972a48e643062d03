.toolbar { display: flex; flex-wrap: wrap; align-items: center; justify-content: space-between; gap: 0.5rem; }
.blank { padding: 2rem 0; font: italic 1.1rem var(--font-heading); text-align: center; }

.parchment {
  padding: 1.8rem clamp(0.8rem, 5vw, 3rem) 1.2rem;
  border: 5px double #b8934e;
  background: #fffaea;
  box-shadow: inset 0 0 3rem #d9b86a55;
  font: 1.1rem/1.35 var(--font-heading);
  text-align: center;
}

h3 { font-size: 1.9rem; font-weight: 700; line-height: 1.1; }
.preamble { margin-top: 0.5rem; font-style: italic; }
h4.eyebrow { margin: 1.2rem 0 0.3rem; color: var(--ridiculous); }
ol { margin: 0; padding-left: 2.2rem; text-align: left; }
.reaffirmed { color: var(--faded-ink); font-size: 0.8em; font-style: italic; }

.signatures { display: flex; flex-wrap: wrap; justify-content: center; gap: 0.5rem 1.4rem; margin: 1.4rem 0 1rem; padding: 1.2rem 0 0; border-top: 1px solid var(--rule); list-style: none; }
.signatures li { display: flex; align-items: center; gap: 0.4rem; margin: 0; color: #35527a; font-style: italic; rotate: -3deg; }
.signatures li:nth-child(even) { rotate: 2deg; }
.seal { display: block; width: 5rem; margin: 0 auto 0.5rem; }
