.map {
  --node: min(12rem, 27%);
  display: grid;
  grid-template-columns: var(--node) 1fr var(--node) 1fr var(--node);
  row-gap: 0.4rem;
}

.eyebrow:nth-child(2) { grid-column: 3 }
.eyebrow:nth-child(3) { grid-column: 5 }

/* The lines are drawn to the middles of equal rows, so a column has no gaps between them. */

.column {
  display: grid;
  grid-template-columns: minmax(0, 1fr);
  grid-auto-rows: 1fr;
  align-items: center;
}

.node {
  --edge: var(--tint, var(--muted-foreground));
  display: flex;
  justify-content: space-between;
  gap: 0.2rem;
  margin-block: 0.2rem;
  padding: 0.4rem 0.7rem;
  border: 1px solid color-mix(in srgb, var(--edge) 40%, transparent);
  border-radius: 0.5rem;
  background: color-mix(in srgb, var(--edge) 8%, var(--paper));
  color: var(--tint, var(--foreground));
  font-size: 0.87rem;
  font-weight: 600;
  text-align: start;
  white-space: normal;
  overflow-wrap: anywhere;
}

.node[aria-pressed="true"] { box-shadow: 0 0 0 2px var(--edge) }
.node.dim { opacity: 0.35 }
.lines { position: relative }
.lines svg { position: absolute; width: 100%; height: 100% }

.line {
  fill: none;
  stroke: var(--tint, var(--muted-foreground));
  stroke-width: 2.5;
  opacity: 0.45;
  vector-effect: non-scaling-stroke;
}

.map .disputed { --tint: var(--bad) }
.map .unknown { --tint: var(--unsure); border-style: dashed }
.line.disputed { stroke-width: 3.5; opacity: 0.9 }
.line.unknown { stroke-dasharray: 3 6; stroke-linecap: round; opacity: 0.9 }
.line.dim { opacity: 0.07 }
.node, .line { transition: opacity 150ms }

@media (width < 68rem) {
  .node { padding-inline: 0.4rem; font-size: 0.76rem }
}

@media (width < 36rem) {
  .node { padding: 0.3rem; font-size: 0.68rem; font-weight: 500; line-height: 1.2 }
  .node :global(svg) { width: 0.7rem; height: 0.7rem }
}
