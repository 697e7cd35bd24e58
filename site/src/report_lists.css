.sighting { --gap: 0.65rem; overflow-wrap: anywhere }
.sighting h3 { font-size: 1.1rem }
.claim { font-weight: 600 }
.withdrawn .claim { color: var(--muted-foreground); text-decoration: line-through }
.byline, .sender { font-size: 0.85rem }
p { margin: 0 }
blockquote { margin: 0; padding-inline: 0.75rem 0; border-inline-start: 3px solid var(--border); color: inherit; white-space: pre-line }

.others { margin: 0; padding: 0; list-style: none; overflow-wrap: anywhere }
.others li { display: grid; gap: 0.3rem; padding-block: 0.75rem; border-bottom: 1px solid var(--border) }
.others li:first-child { padding-top: 0 }
