.lesson { display: grid; gap: 0.4rem }
dl { display: grid; margin: 0 -0.5rem; font-size: 0.85rem; line-height: 1.35 }

dl div {
  display: grid;
  grid-template-columns: 3.3rem 1fr;
  padding: 0.3rem 0.5rem;
  border-radius: 0.4rem;
  transition: background 0.2s;
}

dt { color: var(--chalk); font-weight: 750 }
dd { margin: 0; color: var(--quiet) }
.current { background: var(--night) }
.current dt { color: var(--lime) }
.current dd { color: var(--chalk) }

p { margin: 0; color: var(--quiet); font-size: 0.82rem; line-height: 1.4 }
@media (hover: none) { .keys { display: none } }
