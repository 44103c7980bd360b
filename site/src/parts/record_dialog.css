.record-dialog { width: min(44rem, 100vw); max-width: none }
form { max-width: none }

.line {
  display: flex;
  flex-wrap: wrap;
  gap: 0.4rem;
  padding: 0.5rem;
  border-radius: var(--radius);
  background: var(--desk);
}

.line select { flex: 1 1 9rem; width: auto; min-width: 0 }
.line input { flex: 1 1 100% }
