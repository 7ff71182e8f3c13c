.silent {
  margin-bottom: 1.75rem;
  padding: 1rem 1.25rem .25rem;
  border: 1px solid color-mix(in srgb, var(--refused) 40%, var(--background));
  border-radius: calc(var(--radius) * 1.5);
  background: color-mix(in srgb, var(--refused) 7%, var(--background));
}
h2 { display: flex; align-items: center; gap: .5rem; margin: 0; color: var(--refused) }
li { flex-wrap: wrap }
li > div { flex: 1 1 14rem }
li p { margin: 0 }
li p a { font-weight: 600 }
li button, li :global(.button) { background: var(--background); box-shadow: inset 0 0 0 1px var(--border) }
