ol { margin: 0; padding: 0; list-style: none }

.line {
  display: grid;
  grid-template: "site track site-status" 1fr "site track chase" auto / 14rem 1fr 15rem;
  column-gap: 1rem;
  border-bottom: 1px solid var(--border);
}

.site, .site-status { display: grid; align-content: center; justify-items: start; padding-block: 0.55rem }
.site { grid-area: site; overflow-wrap: anywhere }
.site-status { grid-area: site-status; gap: 0.15rem }
.timing, .chase { font-size: 0.8rem }
.timing:empty { display: none }

/* Whom to ask has a row of its own, so that no list can take the width that a site's name needs. */
.chase { grid-area: chase; display: flex; flex-wrap: wrap; column-gap: 0.3em; align-items: baseline; min-width: 0; padding-bottom: 0.55rem }
.chase > span { min-width: 0; overflow-wrap: anywhere }
.chase button { flex: none; font-size: inherit }
.chase.cut { flex-wrap: nowrap }
.chase.cut > span { overflow: hidden; text-overflow: ellipsis; white-space: nowrap }
.site-status:has(+ .chase) { padding-bottom: 0.15rem }

.track { grid-area: track; position: relative; min-height: 1.5rem }
.track > * { position: absolute }
.tick { translate: -50%; color: var(--muted-foreground); font-size: 0.75rem; white-space: nowrap }

/* Its right edge is the present moment. */
.past {
  inset-block: 0 -1px;
  border-right: 2px solid var(--primary-text);
  background: linear-gradient(to right, transparent, color-mix(in srgb, var(--primary-text) 12%, transparent));
}

.window { top: calc(50% - 0.5rem); height: 1rem; min-width: 4px; border-radius: 4px; background: var(--tone) }
.grace { top: calc(50% - 1px); height: 2px; background: var(--tone) }

/* A site with no report has a hollow bar. */
:is(.tone-to_come, .tone-watching, .tone-overdue, .tone-sealed) .window {
  background: var(--tone-soft);
  box-shadow: inset 0 0 0 1.5px var(--tone);
}

/* A status shares a line with its time where they fit, so that more sites show at once. */
@media (width >= 56rem) {
  .site-status { display: flex; flex-wrap: wrap; align-items: center; column-gap: 0.5rem }
}

@media (width < 56rem) {
  .line { grid-template: "site site-status" "chase chase" "track track" / 1fr auto; column-gap: 0.5rem }
  .site, .site-status, .chase { padding-bottom: 0.25rem }
  .site-status { justify-items: end }
  .tick:nth-child(odd):not(:only-child) { visibility: hidden }
  .window { top: calc(50% - 0.35rem); height: 0.7rem }
}
