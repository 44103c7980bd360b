.shell > header { background: #0e2b27; color: #f1ede0; border-color: transparent }
.brand { font: 700 1.15rem/1.15 var(--font-heading); white-space: normal; height: auto }
.brand :global(svg) { color: #e9c46a; width: 1.6rem; height: 1.6rem; flex: none }
nav { margin-top: 0; background: #0e2b27 }
nav a { position: relative; color: #c3d3cc }
nav a:hover, nav a[aria-current] { color: #fff; background: #ffffff1c }
nav a[aria-current] :global(svg) { color: #e9c46a }
nav a, .brand { outline-color: #e9c46a }

.count {
  margin-inline-start: auto;
  min-width: 1.3rem;
  padding: 0 0.3rem;
  border-radius: 1rem;
  background: #e9c46a;
  color: #2b2105;
  font-size: 0.75rem;
  font-weight: 700;
  line-height: 1.3rem;
  text-align: center;
}

@media (width < 48rem) {
  .brand { flex: 1; font-size: 1rem }
  nav a { font-size: 0.66rem; padding-inline: 0 }
  .count { position: absolute; top: 0.1rem; inset-inline-start: 58% }
}

@media print {
  header { display: none }
}
