@import "stet/look";

/* The build works out the page's colors from this one. */
@palette { color: #1d4e89 }

.sign-in { width: 100%; max-width: 24rem; margin-inline: auto }
.signed-out { visibility: hidden }
.sign-in-again { width: 26rem; border: 0; background: none; box-shadow: none }
.sign-in-again[open] { display: grid; gap: 1rem }
.sign-in-again > .row { order: -1 }
.sign-in-again::backdrop { background: var(--background) }
fieldset[name=code] { display: contents }

/* Forms */
.field-pair { display: grid; grid-template-columns: 1fr 1fr; gap: 1rem }
.field-pair.short-first { grid-template-columns: 7rem 1fr }
footer > .apart { margin-inline-end: auto }

/* A name, with a detail under it */
.two-lines { display: grid; line-height: 1.3 }
.two-lines small { color: var(--muted-foreground); font-weight: 400 }
