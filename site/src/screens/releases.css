.versions { display: flex; gap: 0.5rem; padding: 3px; overflow-x: auto }

.versions button {
  display: grid;
  gap: 0;
  flex: none;
  justify-items: start;
  padding: 0.5rem 1rem;
  border: 1px solid var(--line);
  border-radius: 0.6rem;
  background: var(--paper);
}

.versions strong { font: 700 1.3rem var(--font-heading) }

.versions [aria-pressed="true"] {
  color: var(--paper);
  background: var(--good);
  border-color: var(--good);
}

.versions small { color: inherit }

.omissions { display: block }
.omissions :is(p, ul) { max-width: none; margin-block: 0.3rem }

@media print {
  .versions, .omissions, .withdrawal { display: none }
}
