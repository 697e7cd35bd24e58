form { max-width: none }
h2 { overflow-wrap: anywhere }
.question, .answer { margin: 0; white-space: pre-line; overflow-wrap: anywhere }
.question { font-weight: 600 }
.answer { margin-top: 0.35rem }

.questions { display: grid; margin: 0; padding: 0; list-style: none }
.questions > li { display: grid; gap: 0.1rem; padding-block: 0.6rem; border-top: 1px solid var(--border) }
.questions .row { margin-top: 0.25rem }

.waiting { --gap: 0.65rem; border-color: var(--warning); background: var(--warning-soft) }
.waiting textarea { background: var(--background) }
