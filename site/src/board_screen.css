.loom-card { display: grid; grid-template: auto 1fr / 6rem minmax(0, 1fr); gap: 0.6rem 1.5rem }
.loom-card .thumbnail { grid-row: span 2 }
.empty .thumbnail { width: 5rem }
.heading { display: flex; flex-wrap: wrap; align-items: baseline; gap: 0.2rem 0.75rem }
.heading h2 { margin: 0; font: 600 1.3rem var(--font-heading) }
.heading a { color: inherit; text-decoration: none }
.heading a:hover { text-decoration: underline }
.heading p, .idle { margin: 0 }
.idle:not(:last-child) { margin-bottom: 0.6rem }
.facts { color: var(--muted-foreground) }
.heading .free { margin-inline-start: auto; font-weight: 600 }

@media (max-width: 44rem) {
  .loom-card { grid-template-columns: 3.75rem minmax(0, 1fr); gap: 0.75rem 1rem }
  .loom-card .thumbnail { grid-row: auto }
  .loom-card > :global(:last-child) { grid-column: span 2 }
  .heading { display: grid; align-content: center; justify-items: start }
  .heading .free { margin: 0 }
}
