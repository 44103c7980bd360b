.added { width: min(30rem, 100vw); max-width: none }
form { max-width: none }
fieldset { display: grid; gap: 0.5rem; min-width: 0 }
.option { display: flex; gap: 0.4rem }
.option input { flex: 1; min-width: 0 }
