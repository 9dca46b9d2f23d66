.floor { gap: 1.1rem; padding-bottom: 0; }
.headline { max-width: 54rem; margin: 1.3rem auto 0; text-align: center; }
p { margin: 0; color: var(--muted-foreground); }
h2 { margin: 0.3rem 0 0; outline: none; font-size: clamp(1.25rem, 3vw, 1.9rem); scroll-margin-top: 100vh; }
em { color: var(--brick); font-style: normal; }
.onward { position: sticky; bottom: 0; z-index: 5; display: flex; align-items: center; justify-content: end; gap: 1rem; padding: 0.5rem 0; border-top: 1px solid var(--rule); background: var(--paper); font-size: 0.85rem; }
.onward button { flex: none; }
