@import "stet/look";

/* Election monitors have to look neutral, so the page is ink blue, and amber marks only the gaps. */
@palette { color: #1d4e89 }

:root {
  --font-heading: "Iowan Old Style", Charter, "Bitstream Charter", Georgia, serif;
  --radius: 8px;
  --seen: light-dark(#1d4e89, #7fb0ee);
  --unseen: light-dark(#aab5c4, #56637a);
  --under-way: repeating-linear-gradient(135deg, var(--seen) 0 2px, transparent 2px 4px);
  --gap-color: light-dark(#d98200, #f2b04a);
  --refused: light-dark(#c2362f, #f2837c);
}

/* The frame */
.shell > main.flow { max-width: 76rem }
.shell nav .badge.danger { padding-inline: .4rem; border-radius: 1rem; background: var(--refused); color: var(--background) }
.account-link { margin-inline-start: auto; text-decoration: none }

/* Signing in */
.welcome { display: grid; justify-items: center; gap: .75rem; padding-block: 2.5rem 1rem; text-align: center }
.welcome > svg { width: 3rem; height: 3rem; color: var(--seen) }
.welcome > * { margin: 0 }
.sign-in { width: 100%; max-width: 24rem; margin-inline: auto }
.sign-in button { width: 100% }
.signed-out { visibility: hidden }
.sign-in-again { width: 26rem; border: 0; background: none; box-shadow: none }
.sign-in-again[open] { display: grid; gap: 1rem }
.sign-in-again > .row { order: -1 }
.sign-in-again::backdrop { background: var(--background) }
fieldset[name=code] { display: contents }

/* Forms */
.short-form { max-width: 32rem }
.field-pair { display: grid; grid-template-columns: 1fr 1fr; gap: 1rem }
.field-pair.short-first { grid-template-columns: 7rem 1fr }
dialog.roomy { width: 42rem }
textarea.sheet { width: 100%; min-height: 10rem; max-height: 16rem; font-family: ui-monospace, monospace; white-space: pre }
footer > .apart { margin-inline-end: auto }

/* A name, with a detail under it */
.two-lines { display: grid; line-height: 1.3 }
.two-lines small { color: var(--muted-foreground); font-weight: 400 }
.two-lines .status { white-space: normal }
.two-lines .row-link { font-weight: 600 }

.steps { display: grid; gap: .75rem; margin: 0 }
.steps .badge { margin-inline-start: .5rem }
.steps small { display: block; color: var(--muted-foreground) }

/* Tables */
.row-actions { display: flex; align-items: center; justify-content: end; gap: .25rem }
.withdrawn { text-decoration: line-through; color: var(--muted-foreground) }

/* A team's cards only take the focus so that they scroll into view. */
#stops { outline: none; scroll-margin-top: 5rem }
