.recipe {
  container-type: inline-size;
  display: flex;
  flex-direction: column;
  gap: 1.25rem;
  max-width: 68rem;
  margin-inline: auto;
  padding: 1.5rem clamp(1rem, 3.5%, 2.5rem) 4rem;
}

header {
  display: flex;
  flex-wrap: wrap;
  align-items: center;
  justify-content: space-between;
  gap: 0.75rem 1.5rem;
}

h1 { margin: 0; font: 700 2.125rem/1.1 var(--font-serif); overflow-wrap: anywhere }

.body { display: grid; grid-template-columns: minmax(0, 1fr); gap: 1.75rem 2.25rem }

@container (width > 38rem) {
  .body { grid-template-columns: 18rem minmax(0, 1fr); align-items: start }
}
