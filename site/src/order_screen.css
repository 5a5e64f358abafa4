.order { display: grid; grid-template-columns: 16rem minmax(0, 1fr); align-items: start; gap: 1.5rem 2.5rem }
.stats { margin-bottom: 0.5rem }
.facts { display: grid; grid-template-columns: 7rem minmax(0, 1fr); align-items: baseline; gap: 0.7rem 1rem; margin: 0 }
.facts > * { margin: 0 }
.facts dt { color: var(--muted-foreground); font-weight: normal }
.digits { direction: ltr; unicode-bidi: bidi-override }

@media (max-width: 44rem) {
  .order { grid-template-columns: minmax(0, 1fr) }
  .picture { width: 11rem; margin-inline: auto }
}
