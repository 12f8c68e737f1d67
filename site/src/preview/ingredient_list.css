ul { display: grid; grid-template-columns: fit-content(50%) minmax(0, 1fr); margin: 0; padding: 0; list-style: none }

ul > li, .entry { display: grid; grid-column: 1 / -1; grid-template-columns: subgrid; margin: 0 }
ul > li + li { border-top: 1px solid var(--rule) }

.entry { column-gap: 0.75rem; align-items: baseline; padding: 0.4rem 0.5rem; font-size: 0.9375rem; text-align: start }
.entry > b { font-weight: 650; text-align: end }
.entry > span { overflow-wrap: anywhere }
