/* Dusk: a few stars, and the last of the sun on the western horizon. */
.sky {
  display: grid;
  gap: 1rem;
  padding: clamp(1.25rem, 4vw, 2.25rem);
  border-radius: calc(var(--radius) * 1.6);
  color: #f7f3ff;
  background:
    radial-gradient(circle at 76% 11%, #fff 0 1px, transparent 2px),
    radial-gradient(circle at 91% 24%, #fff 0 1.5px, transparent 2.5px),
    radial-gradient(circle at 95% 12%, #fffc 0 1px, transparent 2px),
    radial-gradient(circle at 58% 8%, #fff9 0 1px, transparent 2px),
    radial-gradient(ellipse 42% 70% at 92% 112%, #f6ad5c, #c2566b88 48%, transparent),
    linear-gradient(#12133a, #2b2468 62%, #4c3078);
}

.sky :global(h1) { margin: 0; font-size: clamp(1.7rem, 4.5vw, 2.5rem); line-height: 1.15 }
.sky :global(:is(button, .button):not(.primary)) { color: inherit; background: #ffffff24 }
.sky :global(:is(button, .button):not(.primary):hover) { background: #ffffff3d }
.sky :global(.primary) { color: #241a05; background: #f8cf9a }
.sky :global(.primary:hover) { background: #fbdfba }
.sky :global(p) { max-width: 52rem; margin: 0 }
.sky :global(.eyebrow) { margin-bottom: 0.35rem; color: #f8cf9a; font-weight: 500 }
.sky :global(.lead) { font-size: 1.2rem; font-weight: 600 }
.progress { display: grid; gap: 0.25rem }

/* While the committee waits, its buttons go beside the heading, which leaves room for the sites. */
@media (width >= 64rem) {
  .compact { grid-template-columns: 1fr auto; gap: 0.5rem 1rem; align-items: center; padding: 1.1rem 1.5rem }
  .compact { background-size: 0, 0, 0, 0, auto, auto }  /* The stars would be behind the buttons. */
  .compact :global(h1) { font-size: 1.75rem }
  .compact :global(.eyebrow) { margin-bottom: 0.1rem }
  .compact > :global(.row) { grid-area: 1 / 2 }
  .compact .progress { grid-column: 1 / -1; gap: 0 }
  .compact .progress p { max-width: none }
}

/* On a phone the text fills the banner, so there's no room for stars. */
@media (width < 40rem) {
  .sky {
    background:
      radial-gradient(ellipse 70% 22% at 85% 106%, #f6ad5c, #c2566b88 48%, transparent),
      linear-gradient(#12133a, #2b2468 62%, #4c3078);
  }
}

@media print {
  .sky { padding: 0; background: none }
  .sky, .sky :global(*) { color: black !important }
}
