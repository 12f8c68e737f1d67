.legend {
  display: flex;
  flex-wrap: wrap;
  align-items: center;
  gap: 0.25rem 0.6rem;
  padding: 0.55rem 1.25rem;
  border-bottom: 1px solid var(--rule);
}

.legend > code { padding-inline: 2px; border: 0; font-size: 0.75rem }
.legend > .is-ingredient { background: none }
.legend > button { margin-inline-start: auto; font-size: 0.875rem }

.guide { width: min(30rem, 100vw) }
header { display: flex; align-items: center; justify-content: space-between }
h2 { margin: 0; font: 700 1.5rem var(--font-serif) }
h3 { margin: 1.25rem 0 0.25rem; font: 700 1.2rem var(--font-serif) }
p { margin: 0.4rem 0 }
dl { display: block; margin: 0 0 0.75rem }
dt { margin-top: 0.55rem }
dt code { padding: 0; border: 0; background: none; color: var(--primary-text); font-size: 0.875rem }
dd { margin: 0; color: var(--muted-foreground) }
