.tally { display: flex; flex-wrap: wrap; align-items: center; gap: 0.4rem 1rem }
.tally progress { flex: 1 1 14rem; width: auto }
.part { padding: 0 }
h2 { margin: 0; padding: 1rem 1.25rem 0.75rem }

.question-row {
  display: flex;
  flex-wrap: wrap;
  align-items: center;
  gap: 0.6rem 2rem;
  padding: 0.7rem 1.25rem;
  border-top: 1px solid var(--line);
  outline: none;
}

.asked { display: grid; flex: 1 1 17rem }
.choice { display: flex; align-items: center; gap: 0.2rem 0.6rem; --mark: var(--good) }
.choice[data-verdict="contradicted"] { --mark: var(--bad) }
.choice:is([data-verdict="unsupported"], [data-verdict="waiting"]) { --mark: var(--unsure) }
.choice button { min-width: 3.2rem }
.choice button[aria-pressed="true"] { color: var(--paper); background: var(--mark) }

.objection {
  display: grid;
  gap: 0.5rem;
  width: 100%;
  padding: 0.75rem 1rem;
  border-radius: 0.5rem;
  color: var(--bad);
  background: var(--bad-wash);
  overflow-wrap: anywhere;
}

.mild { color: var(--unsure); background: var(--unsure-wash) }

@media (width < 48rem) {
  .choice { display: grid }
}
