.toned { color: var(--tone); background: var(--tone-soft); white-space: nowrap }

.tally { display: grid; grid-auto-flow: column; gap: 0.5rem }
.tally > div { padding: 0.5rem 0.6rem; border-radius: var(--radius); background: var(--tone-soft) }
.tally > .none { --tone: var(--muted-foreground); background: none; box-shadow: inset 0 0 0 1px var(--border) }
.tally dt { display: flex; gap: 0.375rem; align-items: center; color: var(--tone); font-size: 0.8rem; font-weight: 600 }
.tally dd { margin: 0 }
.tally .muted { font-size: 0.75rem }
.count { color: var(--tone); font-size: 1.5rem; font-weight: 600; line-height: 1.25 }

@media (width < 76rem) {
  .tally { grid-auto-flow: row; grid-template-columns: repeat(4, 1fr) }
}

@media (width < 40rem) {
  .tally { grid-template-columns: repeat(2, 1fr) }
  .tally > div { display: flex; justify-content: space-between; align-items: center; padding: 0.4rem 0.6rem }
  .tally .muted { display: none }
  .count { font-size: 1.25rem }
}
