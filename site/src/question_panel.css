form { max-width: none }
h2 { overflow-wrap: anywhere }
.question, .answer { margin: 0; white-space: pre-line; overflow-wrap: anywhere }
.question { font-weight: 600 }
.answer { margin-top: 0.35rem }

.questions { display: grid; margin: 0; padding: 0; list-style: none }
.questions > li { display: grid; gap: 0.1rem; padding-block: 0.6rem; border-top: 1px solid var(--border) }

.waiting { --gap: 0.65rem; border-color: var(--warning); background: var(--warning-soft) }
.waiting textarea { background: var(--background) }

.unanswered { display: grid; gap: 0.5rem; margin-top: 0.75rem; padding: 0.9rem; border-radius: var(--radius); background: var(--muted); overflow-wrap: anywhere }
.unanswered :is(ul, p) { margin: 0 }
