.step {
  display: grid;
  grid-template-columns: auto minmax(0, 1fr);
  gap: 0.25rem 0.75rem;
  margin-bottom: 2px;
  padding: 0.45rem 0.5rem;
  border-radius: var(--radius);
}

@media screen {
  .step { transition: opacity 0.15s, background-color 0.15s }
  .step.lit { background: var(--highlight) }
  .step.dim { opacity: 0.5 }
}

.step-number {
  display: grid;
  place-items: center;
  width: 1.6rem;
  height: 1.6rem;
  border-radius: 50%;
  background: color-mix(in srgb, var(--hue, gray) 32%, transparent);
  font-size: 0.8125rem;
  font-weight: 700;
}

.words, .note { margin: 0; font: 1.125rem/1.55 var(--font-serif); overflow-wrap: anywhere }
.note { margin: 0.75rem 0.5rem; padding-inline-start: 1rem; border-inline-start: 3px solid var(--rule); color: var(--muted-foreground); font-style: italic }
h3 { margin: 1rem 0.5rem 0.25rem; font: 700 1.25rem var(--font-serif) }

.words b { white-space: nowrap }
.words button { display: inline; font: inherit; line-height: 1.25; text-decoration: inherit }
.words button:hover, .words button[aria-pressed="true"] { box-shadow: 0 2px 0 currentColor }
.mark-ingredient { border-radius: 0; background: none; color: var(--primary-text) }
.mark-mixture { padding: 0 0.25em; border-radius: 0.25em; background: color-mix(in srgb, var(--hue, gray) 26%, transparent) }
.setting { color: var(--setting); white-space: nowrap }

.problem { grid-column: 2; margin: 0; color: var(--warning); font-size: 0.875rem }
.problem.error { color: var(--destructive) }
