.payments { display: grid; margin: 0; padding: 0; list-style: none }
.payments > li {
  display: grid;
  grid-template-columns: 9.5rem minmax(0, 1fr) 8.5rem auto;
  gap: .75rem 1rem;
  align-items: center;
  padding-block: .875rem;
}
.payments > li + li { border-top: 1px solid var(--border) }
.amount { font-size: 1.125rem; font-variant-numeric: tabular-nums }
.deadline { text-align: end }
.sent-to { grid-column: 1 / -1 }

.track { display: grid; grid-template-columns: repeat(4, 1fr); margin: 0; padding: 0; list-style: none }
.track li {
  position: relative;
  display: grid;
  gap: .125rem;
  align-content: start;
  justify-items: center;
  margin: 0;
  color: var(--muted-foreground);
  font-size: .8125rem;
  text-align: center;
}
.track li.done, .track li[aria-current] { color: var(--foreground) }
.track small { color: var(--muted-foreground); font-size: .75rem }

/* The line that joins each step to the one before it. */
.track li + li::before {
  content: "";
  position: absolute;
  top: calc(.625rem - 1px);
  inset-inline: calc(-50% + .625rem) calc(50% + .625rem);
  border-top: 2px solid var(--border);
}
.track li.done::before { border-color: var(--primary) }

.dot {
  display: grid;
  place-items: center;
  width: 1.25rem;
  height: 1.25rem;
  border: 2px solid var(--border);
  border-radius: 50%;
  color: var(--primary-foreground);
}
.dot :global(svg) { width: .75rem; height: .75rem; stroke-width: 3.5 }
.done .dot { border-color: var(--primary); background: var(--primary) }
[aria-current] .dot { border-color: var(--warning-mark); background: var(--warning-soft) }

@media (max-width: 44rem) {
  .payments > li { grid-template-columns: 1fr auto auto; column-gap: .25rem }
  .track { grid-area: 2 / 1 / auto / -1 }
}
