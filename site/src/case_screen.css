.case { display: grid; grid-template-columns: minmax(0, 1fr) 19rem; gap: 2.5rem; align-items: start }
.case > .stack { --gap: 2rem }
.case section { --gap: 1rem; display: grid; gap: .625rem; margin: 0; padding: 0; border: 0 }
.large { width: 3rem; height: 3rem; font-size: 1.125rem }

@media (max-width: 68rem) {
  .case { grid-template-columns: minmax(0, 1fr) }
}
