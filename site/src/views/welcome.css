.welcome { display: grid; align-content: center; justify-items: center; gap: 1rem; max-width: 48rem; min-height: 100dvh; margin: auto; padding: 1rem; text-align: center; }
h1 { margin: 0; font-size: clamp(1.8rem, 5vw, 2.8rem); line-height: 1.1; }
p { max-width: 39rem; margin: 0; font-size: 1.08rem; }
.pair { display: grid; grid-template-columns: repeat(2, minmax(0, 16rem)); gap: 1.2rem; }
figure { margin: 0; }
figcaption { margin-top: 0.5rem; font-style: italic; }
.screen, .real { padding: 0.5rem 0.7rem; border-radius: 0.8rem; }
.real { background: var(--sheet); box-shadow: 0 0 0 3px var(--wood); }
button { height: 3rem; padding-inline: 2rem; font-size: 1.1rem; }
