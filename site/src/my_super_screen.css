/* While the form is open, the details that it replaces stay in view beside it. */
.correcting { display: grid; gap: 1rem; align-items: start }

@media (min-width: 56rem) {
  .correcting:has(> form) { grid-template-columns: 2fr 3fr }
}
