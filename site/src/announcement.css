.statement { max-width: 44rem; margin: 0; padding: 0; border: 0; color: inherit; white-space: pre-line; overflow-wrap: anywhere }
:global(.sky) .statement { font-size: 1.1rem; line-height: 1.55 }
.signature { opacity: 0.85 }
.earlier p { margin: 0.25rem 0 0 }
.findings { display: grid; gap: 0.25rem; overflow-wrap: anywhere }
.findings ul { margin: 0; padding: 0; list-style: none }
.earlier .findings { margin-block: 0.25rem 0.5rem }
