.running {
  display: flex;
  flex-wrap: wrap;
  gap: 0.75rem 1rem;
  align-items: center;
  padding: 0.9rem 1.1rem;
  border-radius: calc(var(--radius) + 4px);
  color: white;
  background: var(--booked);
}

.running > :global(svg) { width: 1.8rem; height: 1.8rem; color: var(--gold) }
p { display: flex; flex: 1 1 14rem; flex-wrap: wrap; column-gap: 0.3em; min-width: 0 }
b { width: 100%; font-size: 1.1rem; overflow-wrap: anywhere }
strong { width: 100% }
.short { color: var(--gold) }
