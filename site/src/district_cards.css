.districts { display: grid; grid-template-columns: repeat(auto-fill, minmax(min(21rem, 100%), 1fr)); gap: 1rem }
.district { display: grid; gap: .5rem; align-content: start }
.district > * { margin: 0 }
.district header { display: flex; align-items: baseline; justify-content: space-between; gap: .5rem }
.district h3 { margin: 0; font-size: 1.0625rem }
.district h3 a { color: inherit; text-decoration: none }
.district h3 a:hover { text-decoration: underline }
.district p { margin: -.5rem 0 .25rem }
.district p, .district small, .count, .legend { color: var(--muted-foreground); font-size: .8125rem }

.kind { display: grid; grid-template-columns: 4.25rem 1fr minmax(2.25rem, auto); gap: .5rem; font-size: .8125rem; line-height: 1rem }
.kind > :first-child { overflow-wrap: anywhere }
.count { text-align: end; font-variant-numeric: tabular-nums }

/* The four differ in shape or pattern as well as color. */
i { display: block; width: .75rem; height: .75rem; border-radius: 2px; print-color-adjust: exact }
i:not([class]) { box-shadow: inset 0 0 0 1.5px var(--unseen) }
i.observed { background: var(--seen) }
i.under-way { background: var(--under-way); box-shadow: inset 0 0 0 1px var(--seen) }
i.refused { background: var(--refused); border-radius: 50% }

.squares { display: flex; flex-wrap: wrap; align-content: start; gap: 3px; padding-top: .125rem }
.strip { display: flex; padding-top: .125rem }
.strip i { width: 0; border-radius: 0 }

.legend { display: flex; flex-wrap: wrap; gap: .25rem 1rem }
.legend span { display: flex; align-items: center; gap: .375rem }
