.duty {
  display: flex;
  flex-wrap: wrap;
  align-items: center;
  gap: .5rem;
  padding: .625rem 1rem;
  border-radius: var(--radius);
  background: var(--muted);
}
.duty p { display: grid; flex: 1 1 6rem; margin: 0 .25rem; line-height: 1.3 }
.duty small { color: var(--muted-foreground) }
.duty button:not(.ghost) { background: var(--background); box-shadow: inset 0 0 0 1px var(--border) }

.duty .ghost { padding-inline: .5rem }

.duty.overdue { background: color-mix(in srgb, var(--refused) 12%, var(--background)) }
.duty.overdue strong { color: var(--refused) }
