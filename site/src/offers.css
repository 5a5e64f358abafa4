.offers { display: grid; gap: 0.75rem; margin: 0; padding: 0; list-style: none }
.offers > li {
  display: grid;
  grid-template: "loom when choose" "wait wait wait" / 1fr auto auto;
  align-items: center;
  gap: 0.75rem 1.5rem;
}
.soonest { border-color: var(--primary); box-shadow: 0 0 0 1px var(--primary) }
.loom { grid-area: loom; display: flex; flex-wrap: wrap; align-items: center; gap: 0.1rem 0.5rem }
.loom h3 { margin: 0; font-size: 1.2rem }
.loom small { flex-basis: 100% }
.when { grid-area: when; display: grid; margin: 0; text-align: end }
.when strong { font: 600 1.35rem var(--font-heading) }
.choose { grid-area: choose }
.wait { grid-area: wait; display: grid; gap: 0.35rem }
small { color: var(--muted-foreground) }
.bar { display: flex; height: 0.6rem; overflow: hidden; border-radius: 2px; background: var(--muted) }
.queued { background: repeating-linear-gradient(90deg, var(--muted-foreground) 0 2px, transparent 0 4px); opacity: 0.6 }
.woven { min-width: 3px; background: var(--primary) }
.ruled-out { margin: 0.75rem 0 0; padding: 0; list-style: none; font-size: 0.9rem }

@media (max-width: 40rem) {
  .offers > li { grid-template: "loom loom" "when choose" "wait wait" / 1fr auto }
  .when { text-align: start }
}
