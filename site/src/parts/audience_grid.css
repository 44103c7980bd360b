.grid {
  display: grid;
  grid-template-columns: 3.8rem repeat(4, minmax(0, 3.3rem));
  gap: 3px;
  align-content: start;
}

button {
  font-size: 0.75rem;
  color: var(--muted-foreground);
  text-align: center;
  justify-content: center;
  min-height: 1.5rem;
}

button:nth-child(5n + 1) { text-align: start; justify-content: start }
button:hover { color: var(--good); text-decoration: underline }

label {
  display: grid;
  grid-template-columns: auto;
  place-items: center;
  place-content: center;
  min-height: 1.8rem;
  border-radius: 0.35rem;
  background: var(--desk);
  cursor: pointer;
}

label:has(:checked) { background: var(--good-wash) }

label:has(:disabled), label.dimmed {
  background: repeating-linear-gradient(135deg, var(--line) 0 1px, transparent 1px 6px);
}

label:has(:disabled) { cursor: not-allowed }
.dimmed input { opacity: 0.5 }

input { margin: 0 }
