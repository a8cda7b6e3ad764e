.timeline { --spare: light-dark(#766ccf, #3a3478) }

.days { display: grid; grid-template-columns: auto minmax(0, 1fr); gap: 6px 0.7rem; align-items: center }
.day-name { font-size: clamp(0.72rem, 2.6vw, 0.88rem); font-weight: 600; white-space: nowrap }

.axis { display: flex; color: var(--muted-foreground); font-size: clamp(0.6rem, 2vw, 0.78rem) }
.axis span { flex: 1; overflow: hidden; padding-left: 0.2em; border-left: 1px solid var(--border) }

.track { position: relative; height: 1.9rem }
.track > * { position: absolute; top: 0; bottom: 0 }
.gone { border-right: 2px solid #ee6c2b; background: color-mix(in srgb, var(--card) 70%, transparent) }

/* The ground shows between the dots, and the line along the foot shows under a bar. Both have a rim,
   so as to stand out on every shade. */
.nobody {
  border-bottom: 3px solid var(--muted-foreground);
  background: radial-gradient(var(--muted-foreground) 0.9px, var(--card) 1.3px 1.6px, transparent 2px) 0 0 / 9px 9px;
  box-shadow: inset 0 -1px var(--card);
}

.track > .nobody { bottom: -3px }

.track > .bar {
  top: 3px;
  bottom: 3px;
  container-type: inline-size;
  overflow: hidden;
  border-radius: 5px;
  color: white;
  background: var(--spare);
  box-shadow: 0 0 0 1.5px var(--card);
}

.bar i { position: absolute; inset: 0 auto 0 0; background: var(--booked) }
.track > .held { color: var(--night) }
.held i, .key-held { background: var(--gold) }
.last-try i, .key-last-try { background: repeating-linear-gradient(135deg, #b4470f 0 6px, #8a3408 6px 12px) }

.bar span {
  position: relative;
  display: block;
  overflow: hidden;
  padding-inline: 0.35rem;
  font-size: 0.75rem;
  line-height: calc(1.9rem - 6px);
  text-overflow: ellipsis;
  white-space: nowrap;
}

@container (max-width: 3rem) { .bar span { visibility: hidden } }

.track > .flag {
  display: grid;
  place-items: center;
  width: 1.4rem;
  margin-left: -1px;
  border-radius: 0 0.7rem 0.7rem 0;
  color: var(--card);
  background: var(--magenta);
  font-size: 0.8rem;
}

.key-download { background: var(--booked) }
.key-retries { background: var(--spare) }
.key-lesson { background: var(--magenta) }
