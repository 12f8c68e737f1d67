.servings { position: relative; display: flex; flex-wrap: wrap; align-items: center; gap: 0.5rem }

.stepper {
  display: flex;
  align-items: center;
  gap: 0.2rem;
  padding: 0.15rem;
  border: 1px solid var(--rule);
  border-radius: 2rem;
  background: var(--counter);
}

.stepper button { flex: none; border-radius: 50% }
input { min-width: 3rem; max-width: 8rem; padding-inline: 0; border-color: var(--rule); font-size: 1.0625rem; font-weight: 700; text-align: center }
.noun { padding-inline-start: 0.2rem }
small { position: absolute; top: 100%; color: var(--destructive); white-space: nowrap }

@media print {
  .stepper, .stepper input { border: 0; outline: 0; background: none; box-shadow: none }
}
