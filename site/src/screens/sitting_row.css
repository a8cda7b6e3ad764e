.when {
  display: grid;
  align-self: start;
  width: 6.2rem;
  padding: 0.45rem 0;
  border: 2px solid var(--booked);
  border-radius: var(--radius);
  color: white;
  background: var(--booked);
  line-height: 1.25;
  text-align: center;
}

.when b { font-size: 1.5rem; font-variant-numeric: tabular-nums }
.when small { color: inherit }
.spare .when { border-style: dashed; color: var(--foreground); background: none }

.sitting .what { flex-basis: 11rem }
.what .lesson { color: var(--magenta) }
.alone, .instruction { margin-top: 0.15rem; font-size: 0.92rem }

.chance { display: flex; gap: 0.5rem; align-items: center; min-width: 10.5rem; line-height: 1.25 }
.chance figcaption { display: grid; margin: 0; color: var(--foreground) }
.chance svg { width: 2.4rem; rotate: -90deg; fill: none; stroke: #ee6c2b; stroke-width: 6 }
.chance .arc { stroke: #12998f }
