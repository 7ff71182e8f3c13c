.stop { display: grid; gap: .75rem; --accent-color: var(--seen) }
.stop > * { margin: 0 }
.stop.visit { border-color: var(--seen); box-shadow: 0 0 0 1px var(--seen) }
.stop.suggestion {
  --accent-color: light-dark(#8a5200, var(--gap-color));
  border-color: color-mix(in srgb, var(--gap-color) 45%, var(--background));
  background: color-mix(in srgb, var(--gap-color) 7%, var(--background));
}

.eyebrow {
  display: flex;
  align-items: center;
  gap: .375rem;
  color: var(--accent-color);
  font-size: .8125rem;
  font-weight: 600;
}
.stop hgroup h2 { font-family: var(--font-heading); font-size: 1.5rem; overflow-wrap: anywhere }

/* These are pressed with a thumb, often outdoors. */
.actions { display: flex; flex-wrap: wrap; gap: .5rem }
.actions button { min-height: 2.75rem }
@media (max-width: 40rem) {
  .actions button { flex: 1 1 auto }
  .actions .primary { flex-basis: 100% }
}
