.on-the-loom { display: grid; grid-template-columns: 10.5rem minmax(0, 1fr) auto; align-items: center; gap: 1.25rem 2rem; margin-bottom: 2rem }
.empty { margin-bottom: 2rem }
.empty .thumbnail { width: 5rem }
.about { display: grid; gap: 0.35rem }
.about > * { margin: 0 }
.about a { color: inherit }
.about .notes { margin-top: 0.6rem }

@media (max-width: 56rem) {
  .on-the-loom { grid-template-columns: 5.5rem minmax(0, 1fr); align-items: start; gap: 1rem }
  .on-the-loom > :global(.log-form) { grid-column: span 2 }
  .figure { font-size: 1.25rem }
}
