.marge { display: flex; align-items: center; gap: 0.4rem 0.8rem; min-height: 4rem; padding: 0.4rem 0.8rem 0.4rem 0.5rem; border: 1px solid var(--rule); border-radius: 2rem 0.6rem 0.6rem 2rem; background: var(--sheet); }
.marge:has(button) { border-color: #d9a835; background: #fdf5cf; }
svg { flex: none; width: 3rem; height: 3rem; border-radius: 50%; background: #e9dcbd; }
p { flex: 1; margin: 0; }
b { margin-right: 0.3rem; color: var(--brick); font-family: var(--font-heading); }
button { flex: none; background: var(--pine); color: var(--sheet); }

/* There's room for her longest remark, so that the bays don't move under a finger. */
@media (max-width: 640px) {
  .marge { min-height: 7.5rem; gap: 0.5rem; border-radius: 0.6rem; font-size: 0.8rem; }
  svg { width: 2.2rem; height: 2.2rem; }
  button { width: 5rem; height: auto; padding: 0.4rem; font-size: inherit; white-space: normal; }
}
