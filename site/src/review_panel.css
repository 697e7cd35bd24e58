.reviews { display: grid; gap: 0.5rem; margin: 0; padding: 0.75rem; border-radius: var(--radius); background: var(--muted); list-style: none }
.reviews li { display: grid; gap: 0.1rem; white-space: pre-line }
.reviews .status { font-weight: 600; white-space: normal }
