.handbook { display: grid; gap: 0.8rem; }
.moods { display: grid; grid-template-columns: repeat(auto-fit, minmax(7.5rem, 1fr)); gap: 0.8rem; }
figure { margin: 0; text-align: center; }
svg { display: block; width: 6.5rem; margin: 0 auto; border-bottom: 6px solid #3c8064; }
