.clipboard {
  position: relative;
  display: grid;
  grid-template-columns: minmax(0, 1fr);
  gap: 0.7rem;
  padding: 1.3rem 1rem 0.8rem;
  border: 0.5rem solid var(--wood);
  border-radius: 0.7rem;
  background: var(--sheet);
  box-shadow: 0 6px 16px #4a35152e;
}

/* The metal clip. */
.clipboard::before {
  content: "";
  position: absolute;
  inset: -0.8rem 34% auto;
  height: 1.4rem;
  border-radius: 0.5rem 0.5rem 0.2rem 0.2rem;
  background: linear-gradient(#e3e6e8, #98a1a8);
  box-shadow: 0 2px 3px #0005;
}

header { display: flex; align-items: center; gap: 0.5rem; }
header div { flex: 1; }
h2 { margin: 0; font-size: 1.35rem; scroll-margin-top: 8rem; }
h3 { margin: 0 0 0.2rem; font-size: 0.95rem; }
.hint { margin: 0; color: var(--muted-foreground); font-size: 0.8rem; }
.looking { display: flex; flex-wrap: wrap; gap: 0.4rem; }
.looking button { flex: auto; padding-inline: 0.5rem; }
.count:enabled { border-color: var(--pine); background: var(--pine); color: var(--sheet); }
.slip { padding: 0.6rem 0.7rem; border-radius: 0.2rem; background: #fdf5cf; box-shadow: 0 1px 3px #4a351540; }
.promise { margin: 0; padding: 0.4rem 0.6rem; border-left: 0.3rem solid #f6c518; background: #fdf5cf; font-size: 0.8rem; }
.hunt-result { margin-top: 0.4rem; }
.level-line { stroke: #d08a1d; stroke-dasharray: 5 3; }

@media (min-width: 1001px) {
  .clipboard { position: sticky; top: 5.5rem; grid-area: 1 / 2 / 3; }
}

@media (max-width: 1000px) {
  h2 { scroll-margin-bottom: 65vh; }
}

/* Here the clock's bar has two rows. */
@media (min-width: 1001px) and (max-width: 1100px) {
  .clipboard { top: 8rem; }
}
