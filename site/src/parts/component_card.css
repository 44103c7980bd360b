.component { padding: 0; scroll-margin: 4rem }
.top { display: flex; align-items: center; gap: 0.6rem; padding-inline-end: 0.6rem }

.opener {
  display: flex;
  justify-content: start;
  align-items: center;
  gap: 0.7rem;
  flex: 1;
  min-width: 0;
  padding: 0.8rem;
  text-align: start;
  white-space: normal;
}

.words { display: grid; overflow-wrap: anywhere }
.name { display: flex; flex-wrap: wrap; align-items: center; gap: 0 0.5rem }
.off .opener { filter: grayscale(1); color: var(--muted-foreground) }
.off { background: none; border-style: dashed }
.paused { padding: 0 1.1rem 0.8rem; margin: 0 }

.version {
  display: flex;
  flex-wrap: wrap;
  justify-content: space-between;
  align-items: center;
  gap: 0.5rem;
  padding: 0 1.1rem 0.8rem;
}

.version p { margin: 0 }

.feature {
  display: flex;
  flex-wrap: wrap;
  gap: 0.75rem 1.5rem;
  padding: 1rem 1.1rem;
  border-top: 1px solid var(--line);
}

.about { flex: 1 1 14rem; display: grid; gap: 0.4rem; align-content: start }
h3 { font: 600 1rem var(--font-sans); margin: 0 }
h3 .eyebrow { margin-inline-start: 0.3rem }

.practices, .lines {
  list-style: disc;
  margin: 0;
  padding-inline-start: 1.1rem;
  font-size: 0.87rem;
  color: var(--muted-foreground);
}

.record {
  display: grid;
  justify-items: start;
  gap: 0.5rem;
  padding: 0.6rem 0.75rem;
  border-radius: 0.5rem;
  font-size: 0.87rem;
  background: var(--desk);
  outline: none;
}

.record p { margin: 0 }
.unknown { color: var(--unsure); background: var(--unsure-wash) }

.offer {
  display: grid;
  justify-self: stretch;
  justify-items: start;
  gap: 0.4rem;
  padding: 0.6rem 0.75rem;
  border-radius: 0.4rem;
  color: var(--foreground);
  background: var(--paper);
}

.offer button { height: auto; white-space: normal; overflow-wrap: anywhere; text-align: start }
