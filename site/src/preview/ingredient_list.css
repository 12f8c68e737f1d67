ul { display: grid; grid-template-columns: fit-content(55%) minmax(0, 1fr); margin: 0; padding: 0; list-style: none }

ul > li, .entry { display: grid; grid-column: 1 / -1; grid-template-columns: subgrid; margin: 0 }
ul > li + li { border-top: 1px solid var(--rule) }

.entry { column-gap: 0.75rem; align-items: baseline; padding: 0.4rem 0.5rem; font-size: 0.9375rem; text-align: start }
.entry > b { font-weight: 650; text-align: end }
.entry > span { overflow-wrap: anywhere }
.entry:hover { background: var(--counter) }

ul + .caption { margin-top: 1.5rem }

.mixtures .name::before {
  content: "";
  display: inline-block;
  width: 0.9rem;
  height: 0.55rem;
  margin-inline-end: 0.45rem;
  border-radius: 1px 1px 1rem 1rem;
  background: var(--hue);
}

.chosen, .chosen .entry:hover { border-radius: var(--radius); background: var(--highlight) }
.uses { grid-column: 1 / -1; padding: 0 0.75rem 0.5rem; font-size: 0.875rem }
.uses p { margin: 0.15rem 0 }
.weight { display: block; margin-top: 0.35rem; font-size: inherit; font-style: italic }
