/* A weaver uses this on a phone at the loom, so its controls are large. */
.log-form { padding: 1.25rem; border-radius: var(--radius); background: var(--muted) }
.log-form .rows { height: 3.25rem; font: 600 1.6rem var(--font-heading) }
.log-form .primary { width: 100%; height: 2.9rem; font-size: 1rem }
.already { margin: 0; font-size: 0.9rem }
.log-lines > li > .amount { flex: none; text-align: end }

@media (min-width: 56.01rem) {
  .log-form { width: 20rem }
}
