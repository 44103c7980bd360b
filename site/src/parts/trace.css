.trace { display: grid; gap: 0.6rem }

.cause {
  display: flex;
  flex-wrap: wrap;
  align-items: start;
  gap: 0.4rem 0.5rem;
  color: var(--foreground);
}

.cause > :global(svg) { margin-top: 0.2rem; color: var(--bad) }
.cause > div { display: grid; justify-items: start; flex: 1 1 13rem; font-size: 0.9rem }
.cause a { font-weight: 600 }
.no-source { margin: 0; font-size: 0.9rem; color: var(--foreground) }
