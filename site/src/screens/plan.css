.first-steps { display: grid; grid-template-columns: repeat(auto-fit, minmax(15rem, 1fr)); gap: 1rem; padding: 0 }
.first-steps li { grid-template-rows: auto 1fr auto; margin: 0 }

.step-number {
  display: grid;
  place-items: center;
  width: 2.2rem;
  height: 2.2rem;
  border-radius: 50%;
  color: var(--night);
  background: var(--gold);
  font-weight: 700;
}

.done .step-number { color: var(--success); background: var(--success-soft) }

@media print { .controls { display: none } }
