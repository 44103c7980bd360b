.catalog { width: min(34rem, 100vw); max-width: none }
h2, h3 { margin: 0 }
.entry { display: flex; align-items: start; gap: 0.8rem; outline: none }
.entry > div { display: grid; flex: 1 }
.entry > button, .badge { flex: none }
