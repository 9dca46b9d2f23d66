.year-calls button { color: var(--brick); text-decoration: underline; text-underline-offset: 0.2em; }
