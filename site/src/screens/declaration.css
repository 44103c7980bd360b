.finish {
  display: grid;
  grid-template-columns: auto auto;
  align-items: center;
  gap: 0.3rem 0.6rem;
  width: auto;
}

label { display: flex; align-items: center; gap: 0.5rem; color: var(--foreground) }
input { width: 5.5rem }
small { grid-column: 1 / -1; color: var(--bad) }
