/* On a phone the form goes above the banner, so that no statement can push Send out of reach. */
@media (width < 40rem) {
  .own-site:has(:global(form)) { --gap: 0.75rem; order: -1 }
}
