.file-fields {
  display: grid;
  grid-template-columns: minmax(0, 1fr) 6.5rem auto;
  gap: 0.5rem;
  align-items: end;
  padding: 0.75rem;
  border-radius: var(--radius);
  background: var(--paper);
}

.file-fields > :last-child { grid-column: 1 / -1 }
