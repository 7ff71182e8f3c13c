.needs { display: grid; grid-template-columns: repeat(auto-fill, minmax(min(21rem, 100%), 1fr)); gap: 1rem }
.need { display: grid; gap: .375rem; align-content: start; overflow-wrap: anywhere }
.need > * { margin: 0 }
header, li { display: flex; flex-wrap: wrap; align-items: baseline; justify-content: space-between; gap: 0 .5rem }
h3 { margin: 0; font-size: 1.0625rem }
.need h4 { margin-top: .5rem; font-family: inherit; font-weight: 400 }
h4, small { color: var(--muted-foreground); font-size: .8125rem }
ul { display: grid; gap: .375rem; padding: 0; list-style: none }
li { margin: 0 }
li > :first-child { font-weight: 600 }
