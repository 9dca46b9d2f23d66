.floor { gap: 1.1rem; }
.desk { --side-width: 27rem; grid-template-rows: none; align-items: stretch; gap: 1.1rem; }
.headline { max-width: 54rem; margin: 1.3rem auto 0; text-align: center; }
p { margin: 0; color: var(--muted-foreground); }
h2 { margin: 0.3rem 0 0; outline: none; font-size: clamp(1.25rem, 3vw, 1.9rem); }
em { color: var(--brick); font-style: normal; }
.onward { display: grid; justify-items: center; gap: 0.8rem; width: min(100%, 32rem); margin: 1rem auto 0; text-align: center; }
.onward button { height: 3rem; padding-inline: 2rem; font-size: 1.1rem; }
