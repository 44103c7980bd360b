.paper {
  padding: clamp(1.1rem, 4vw, 3rem);
  border: 1px solid var(--line);
  border-top: 5px solid var(--good);
  border-radius: 4px;
  background: var(--paper);
  box-shadow: 0 14px 30px -18px #0005;
}

.paper > :global(* + *) { margin-top: 1.4rem }

header {
  display: flex;
  flex-wrap: nowrap;
  justify-content: space-between;
  align-items: center;
  gap: 1rem;
}

h2 { margin: 0.2rem 0; font-size: clamp(1.7rem, 4vw, 2.6rem) }
p, h3 { margin-bottom: 0; max-width: none }
.summary { font: 1.3rem/1.35 var(--font-heading) }
.paper :global(td:first-child) { font-weight: 600 }
.section p { margin-top: 0.3rem }

.seal {
  display: grid;
  place-content: center;
  justify-items: center;
  gap: 0.25rem;
  flex: none;
  width: 7rem;
  height: 7rem;
  border: 2px dashed;
  border-radius: 50%;
  color: var(--muted-foreground);
  font-size: 0.68rem;
  font-weight: 700;
  letter-spacing: 0.05em;
  text-transform: uppercase;
  rotate: -11deg;
}

.seal :global(svg) { width: 1.7rem; height: 1.7rem }
.declared { border: 6px double; color: light-dark(#c8281b, #ff8573) }

@media (prefers-reduced-motion: no-preference) {
  .declared { animation: press 300ms ease-in }
}

@keyframes press {
  from { scale: 1.4; opacity: 0 }
}

@media (width < 30rem) {
  .seal { zoom: 0.7 }
}

@media print {
  .paper { padding: 0; border: 0; box-shadow: none; background: none }
}
