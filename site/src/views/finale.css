.finale { display: grid; justify-items: center; gap: 0.7rem; padding-block: 2rem; text-align: center; }

/* The rank is painted up like the shop's sign. */
.final-rank { display: grid; gap: 0.5rem; margin-top: 1.1rem; padding: 1.6rem 1.2rem; border-radius: 0.5rem; outline: 2px solid #f2cd6b; outline-offset: -0.5rem; background: var(--pine); color: var(--paper); text-align: center; }
h2, p { margin: 0; }
h2 { outline: none; color: #f2cd6b; font-size: clamp(1.4rem, 4vw, 2.2rem); }
ol { width: min(100%, 46rem); margin: 0.5rem 0; padding: 0; list-style: none; text-align: left; }
li { display: grid; grid-template-columns: 3.2rem minmax(0, 1fr) 15rem; align-items: center; gap: 0 0.7rem; }
li svg { width: 100%; height: 1.1rem; }
.sold { fill: var(--pine); }
.unseen { fill: var(--brick); }
em { color: var(--brick); font-style: normal; }

@media (max-width: 640px) {
  li { grid-template-columns: 3.2rem minmax(0, 1fr); }
  li span { grid-column: 2; }
}
