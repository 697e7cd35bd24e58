@import "stet/look";

/* The indigo of the sky just after sunset. The build works out the page's colors from it. */
@palette { color: #4a3fa3 }

:root {
  --column-width: 22rem;
  --radius: 0.625rem;
  --font-heading: "Iowan Old Style", "Palatino Linotype", Palatino, Georgia, "Liberation Serif", serif;
}

/* Each status has a color, and a softer one to go behind it. Only an accepted sighting is green. */
.tone-accepted { --tone: light-dark(#0b7a4b, #6fe0a8); --tone-soft: light-dark(#e0f6ea, #12352a) }
.tone-sighting { --tone: light-dark(#a81f72, #ffa1d6); --tone-soft: light-dark(#fde9f5, #421a35) }
.tone-not_accepted { --tone: light-dark(#6f4e3a, #d9bba6); --tone-soft: light-dark(#f1e8e1, #382b23) }
.tone-clear { --tone: light-dark(#2447b8, #9db8ff); --tone-soft: light-dark(#e6edff, #1b2750) }
.tone-cloud { --tone: light-dark(#56606e, #b9c2cf); --tone-soft: light-dark(#e9ecf0, #2d323b) }
.tone-overdue { --tone: light-dark(#b42323, #ff9d94); --tone-soft: light-dark(#fdeaea, #431d1f) }
.tone-watching { --tone: light-dark(#8630b5, #dcaaff); --tone-soft: light-dark(#f5eafd, #35204a) }
.tone-to_come { --tone: light-dark(#945700, #f8c672); --tone-soft: light-dark(#fff3d9, #3b2c10) }
.tone-sealed { --tone: var(--muted-foreground); --tone-soft: var(--muted) }

/* Radio buttons as large tiles, which are easy to press on a hillside in the dark. */
.choices { display: grid; grid-template-columns: repeat(auto-fit, minmax(min(17rem, 100%), 1fr)); gap: 0.5rem; padding: 0; border: 0 }
.choice { display: flex; gap: 0.7rem; align-items: center; padding: 0.8rem; border: 1px solid var(--input); border-radius: var(--radius); cursor: pointer }
.choice > span { display: grid; flex: 1 }
.choice > svg { width: 1.5rem; height: 1.5rem; color: var(--tone) }
.choice:has(:checked) {
  border-color: var(--tone, var(--ring));
  background: var(--tone-soft, var(--selected));
  box-shadow: 0 0 0 1px var(--tone, var(--ring));
}

/* A browser gives each of a textarea's lines its own direction, but the text is shown with one. */
textarea[dir="auto"] { unicode-bidi: isolate }

/* People type names in a table's search box, which takes no `dir` from us. */
input[type="search"] { unicode-bidi: plaintext }

.alert { max-width: none }
.alert a { color: inherit; font-weight: 600 }
.one-column { width: 100%; max-width: 30rem }

.sign-in { width: 100%; max-width: 24rem; margin-inline: auto }
.signed-out { visibility: hidden }
.sign-in-again { width: 26rem; border: 0; background: none; box-shadow: none }
.sign-in-again[open] { display: grid; gap: 1rem }
.sign-in-again > .row { order: -1 }
.sign-in-again::backdrop { background: var(--background) }
