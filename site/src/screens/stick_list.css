.sticks { border-color: light-dark(#efc98a, #5c4517); background: light-dark(#fff6e0, #262011) }
h3 { display: flex; gap: 0.5rem; align-items: center }
li .lesson { color: var(--magenta) }
.reason, .try { margin-top: 0.3rem; font-size: 0.92rem }
.try { font-weight: 600 }
.sticks :global(button) { border: 1px solid var(--border); background: var(--card) }

footer {
  display: flex;
  align-items: center;
  justify-content: space-between;
  padding-top: 0.8rem;
  border-top: 1px solid var(--border);
}
