form { max-width: none }
.choices { grid-template-columns: 1fr }

.checks { display: grid; gap: 0.35rem; margin: 0; padding: 0; list-style: none }
.checks li { display: flex; gap: 0.5rem; align-items: center; font-weight: 500 }

.unfinished, .against { display: grid; gap: 0.5rem; padding: 0.9rem; border-radius: var(--radius); background: var(--warning-soft) }
.unfinished :is(ul, p) { margin: 0 }
