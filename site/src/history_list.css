form { gap: .5rem }
form button { justify-self: end }
textarea { width: 100%; min-height: 3.5rem }

ol { display: grid; margin: 0; padding: 0; list-style: none }
li { position: relative; display: grid; grid-template-columns: auto minmax(0, 1fr); gap: .75rem; margin: 0; padding-bottom: 1.125rem }
li > div { display: grid; gap: .25rem; padding-top: .2rem; overflow-wrap: anywhere }
li small { color: var(--muted-foreground) }
blockquote { margin: 0; padding: .375rem .625rem; border: 0; border-radius: var(--radius); background: var(--secondary); color: inherit; white-space: pre-line }

.mark { display: grid; place-items: center; width: 1.75rem; height: 1.75rem; border-radius: 50%; background: var(--secondary) }
.mark :global(svg) { width: .875rem; height: .875rem }

/* The line that runs from each entry down to the one before it. */
li:not(:last-child)::before {
  content: "";
  position: absolute;
  inset-block: 2rem .25rem;
  inset-inline-start: calc(.875rem - .5px);
  border-inline-start: 1px solid var(--border);
}
