.halves { display: grid; grid-template-columns: repeat(auto-fit, minmax(min(100%, 24rem), 1fr)); gap: 1.25rem; align-items: start }
.inset { max-width: none; padding: 0.9rem; border-radius: var(--radius); background: var(--paper) }

.day-choice { display: grid; grid-template-columns: repeat(7, minmax(0, 1fr)); gap: 3px }
.day-choice button { padding-inline: 0; background: var(--card) }
.day-choice button[aria-pressed="true"] { color: var(--primary-foreground); background: var(--primary) }
