.on-hand { display: flex; flex-flow: row wrap; align-items: center; gap: 0.25rem 0.6rem; margin: 0.5rem 0 0.2rem }
label { display: flex; align-items: center; gap: 0.5rem; font-size: inherit; white-space: nowrap }
input { width: 8rem; background: var(--paper) }
small { flex: 1 1 8rem; min-width: 0; margin: 0; color: var(--destructive); overflow-wrap: anywhere }
