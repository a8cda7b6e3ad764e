.lessons { display: grid; gap: 1rem }

article { border-inline-start: 5px solid var(--magenta) }
article > header { display: flex; gap: 0.25rem; align-items: start; margin: 0 }
article hgroup { flex: 1; min-width: 0; overflow-wrap: anywhere }

@media (min-width: 58rem) {
  article { grid-template-columns: 21rem minmax(0, 1fr); column-gap: 2rem }
}
