.hint { flex: 1 1 16rem; margin: 0; max-width: none }
select { width: auto }
.empty { max-width: none }
.legend { gap: 0.3rem 1.25rem; font-size: 0.8rem }
.legend span { display: flex; align-items: center; gap: 0.35rem }
