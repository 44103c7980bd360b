.beside { display: grid; grid-template-columns: minmax(0, 1fr); gap: 1.25rem; align-items: start }
.cards { display: grid; grid-template-columns: minmax(0, 1fr); gap: 0.6rem; outline: none }
aside h2 { margin: 0 0 0.5rem }

.kind {
  display: flex;
  flex-wrap: wrap;
  justify-content: space-between;
  align-items: baseline;
  gap: 0.2rem;
  padding: 0.5rem 0;
  border-top: 1px solid var(--line);
}

.sources { display: flex; flex-wrap: wrap; gap: 0.25rem; width: 100% }

.gap {
  margin: 0.4rem 0 0;
  padding: 0.4rem 0.6rem;
  border-radius: 0.4rem;
  color: var(--unsure);
  background: var(--unsure-wash);
}

@media (width >= 70rem) {
  .beside { grid-template-columns: minmax(0, 1fr) 21rem }
  aside { position: sticky; top: 1rem; max-height: calc(100dvh - 2rem); overflow: auto }
}
