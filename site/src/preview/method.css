.step {
  display: grid;
  grid-template-columns: auto minmax(0, 1fr);
  gap: 0.25rem 0.75rem;
  padding: 0.5rem;
  border-radius: var(--radius);
}

.step-number {
  display: grid;
  place-items: center;
  width: 1.6rem;
  height: 1.6rem;
  border-radius: 50%;
  background: var(--accent);
  font-size: 0.8125rem;
  font-weight: 700;
}

.words, .note { margin: 0; font: 1.125rem/1.55 var(--font-serif); overflow-wrap: anywhere }
.note { margin: 0.75rem 0.5rem; padding-inline-start: 1rem; border-inline-start: 3px solid var(--rule); color: var(--muted-foreground); font-style: italic }
h3 { margin: 1rem 0.5rem 0.25rem; font: 700 1.25rem var(--font-serif) }

.mark-ingredient { color: var(--primary-text) }
.mark-mixture { font-weight: 700 }
.setting { color: var(--setting); white-space: nowrap }

.problem { grid-column: 2; margin: 0; color: var(--warning); font-size: 0.875rem }
.problem.error { color: var(--destructive) }
