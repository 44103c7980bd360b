.readiness {
  display: flex;
  flex-wrap: wrap;
  align-items: center;
  gap: 0.6rem 0.9rem;
  padding: 0.8rem 1.1rem;
  border-radius: 0.9rem;
  color: var(--bad);
  background: var(--bad-wash);
  border: 1px solid color-mix(in srgb, currentColor 20%, transparent);
}

.ready { color: var(--good); background: var(--good-wash) }
.readiness > :global(svg) { width: 1.9rem; height: 1.9rem }
.readiness p { display: grid; flex: 1 1 14rem; margin: 0; max-width: none }
.readiness span { color: var(--foreground) }

.blockers {
  display: grid;
  grid-template-columns: repeat(auto-fill, minmax(min(28rem, 100%), 1fr));
  gap: 0.75rem;
  outline: none;
}

.blocker { display: flex; flex-direction: column; gap: 0.5rem }
.blocker > :last-child { align-self: start; margin-top: auto }
.blocker .eyebrow { color: var(--bad) }
.mild .eyebrow { color: var(--unsure) }
.blocker h3 { margin: 0; font: 600 1.05rem var(--font-sans) }
.blocker p { margin: 0; font-size: 0.9rem }

@media print {
  .readiness { display: none }
}
