.mix { display: grid; gap: 1.25rem; margin: 0; padding: 0; list-style: none }
.mix li { display: grid; gap: .25rem; --bar: var(--seen) }
.mix li.underseen { --bar: var(--gap-color) }

.mix-title { display: flex; flex-wrap: wrap; align-items: baseline; gap: 0 .5rem; margin-bottom: .125rem }
.mix-title h3 { margin: 0; font-size: 1rem }
.mix-title small { color: var(--muted-foreground) }
.mix-title .under-way { color: var(--seen); font-size: .8125rem }
.mix-title .badge { margin-inline-start: auto }

.of-all, .of-observed, .of-expected {
  display: grid;
  grid-template-columns: 7.5rem 1fr 2.75rem;
  align-items: center;
  gap: .5rem;
  font-size: .8125rem;
}
.with-outlook :is(.of-all, .of-observed, .of-expected) { grid-template-columns: 8.5rem 1fr 2.75rem }
.bar-label, .of-all .bar-figure { color: var(--muted-foreground) }
.bar-figure { text-align: end; font-variant-numeric: tabular-nums }
.of-observed .bar-figure { font-weight: 600 }

.bar { display: block; height: .75rem; min-width: 2px; border-radius: 2px; print-color-adjust: exact }
.of-all .bar { background: var(--unseen) }
.of-observed .bar { background: var(--bar); transition: width .4s }
.of-expected .bar { background: var(--under-way); transition: width .4s }
