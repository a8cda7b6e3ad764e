.hours {
  display: grid;
  grid-template-columns: auto repeat(7, minmax(0, 1fr));
  gap: 3px;
  align-items: center;
  font-size: clamp(0.72rem, 2.6vw, 0.9rem);
  font-variant-numeric: tabular-nums;
  text-align: center;
}

.row-label { padding-inline-end: 0.35rem; color: var(--muted-foreground) }

.square { height: 2.4rem; border-radius: 5px; font-weight: 600; text-align: center }
.square:hover { box-shadow: 0 0 0 2px var(--input) }
.square[aria-pressed="true"] { box-shadow: 0 0 0 1px var(--card), 0 0 0 3px var(--foreground) }
.square:focus-visible { outline: 3px solid var(--gold); outline-offset: 0 }
.square.unpowered[data-shade] { opacity: 0.55; text-decoration: line-through }
