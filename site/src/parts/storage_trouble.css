.unreadable { display: flex; flex-wrap: wrap; align-items: center; gap: 0.5rem 1rem }
.unreadable p { flex: 1 1 20rem; margin: 0; max-width: none }

@media print {
  .alert { display: none }
}
