.emblem, .tag { color: var(--tint); background: color-mix(in srgb, var(--tint) 11%, transparent) }

.emblem {
  display: grid;
  place-items: center;
  flex: none;
  width: 2.4rem;
  height: 2.4rem;
  border-radius: 0.6rem;
  font-size: 1.15rem;
}

.tag { padding: 0.05rem 0.45rem; border-radius: 0.35rem; font-size: 0.78rem; overflow-wrap: anywhere }
