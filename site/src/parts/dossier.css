.bar {
  display: flex;
  flex-wrap: wrap;
  justify-content: space-between;
  align-items: center;
  gap: 0.75rem;
}

.report { display: grid; gap: 1.25rem; padding: clamp(1rem, 3vw, 2rem) }
.report p, h2 { margin: 0 }
.group { display: flex; flex-wrap: wrap; gap: 0.6rem 2rem }
.group + .group { padding-top: 1.25rem; border-top: 1px solid var(--line) }
.group h2 { flex: 0 1 13rem; font-size: 1.25rem }
.group ul { display: grid; gap: 0.6rem; flex: 1 1 22rem }
.group li { display: flex; align-items: start; gap: 0.7rem }
.group small { display: block }

.sign {
  flex: none;
  width: 1.5rem;
  border-radius: 0.35rem;
  font-weight: 700;
  line-height: 1.5rem;
  text-align: center;
  background: var(--desk);
}

[data-mark="added"] .sign { color: var(--unsure); background: var(--unsure-wash) }
[data-mark="removed"] .sign { color: var(--good); background: var(--good-wash) }
[data-mark="in_doubt"] .sign { color: var(--unsure); outline: 1px dashed; outline-offset: -1px }
.answers { columns: 22rem; column-gap: 3rem }

.answers li {
  display: flex;
  justify-content: space-between;
  gap: 1rem;
  padding: 0.45rem 0;
  border-bottom: 1px solid var(--line);
  break-inside: avoid;
}

.answers strong { flex: none }

@media (width < 48rem) {
  .segmented { margin: 0 }
}

@media print {
  .bar { display: none }
}
