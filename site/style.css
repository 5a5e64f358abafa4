@import "stet/look";

/* The colors are a dyer's: madder, indigo and weld, on undyed wool. */
@palette { color: #9a2f2a; gray: warm }

:root {
  --font-heading: "Iowan Old Style", "Palatino Linotype", Palatino, Georgia, serif;
  --madder: #9a2f2a;
  --indigo: #27406b;
  --weld: #d9a441;
  --wool: #f3e9d2;
}

/* Each carpet has one of these pairs of dyes, for its field and its border. */
.dye-0 { --dye: var(--madder); --dye-border: #1f2f52 }
.dye-1 { --dye: #3a5a94; --dye-border: #7d2622 }
.dye-2 { --dye: #b9802a; --dye-border: #4a2c20 }
.dye-3 { --dye: #3f7059; --dye-border: #6e2a2a }
.dye-4 { --dye: #7c3f63; --dye-border: #23404a }
.dye-5 { --dye: #b85c38; --dye-border: var(--indigo) }

h2, h3 { font-family: var(--font-heading) }
h2 { font-size: 1.2rem }
.stats { margin-bottom: 1.5rem }
.stats dd:first-of-type { font-family: var(--font-heading) }
.brand, .wordmark { font-family: var(--font-heading) }
.brand { font-size: 1.15rem }
.me { display: flex; align-items: center; gap: 0.5rem; color: inherit; text-decoration: none }
.hint { display: block; margin-top: 0.3rem; color: var(--muted-foreground) }
.figure { margin: 0; font: 600 1.6rem var(--font-heading) }
.pair { display: grid; grid-template-columns: repeat(auto-fit, minmax(11rem, 1fr)); gap: 1rem }
.aside-first { display: grid; grid-template-columns: 19rem minmax(0, 1fr); align-items: start; gap: 2rem }
.people > li, .looms > li, .time-off > li { align-items: center; gap: 0.75rem }
.list li small { white-space: normal; overflow-wrap: anywhere }
.people select { width: 9rem }
.no-menu { width: 2rem }
.notes { white-space: pre-line; overflow-wrap: anywhere }
.time-off > li > form { flex: none; width: auto }
.badges { display: flex; flex-wrap: wrap; align-items: center; gap: 0.35rem 0.5rem }
td .badges { flex-wrap: nowrap }
.week { display: grid; grid-template-columns: 1fr 1fr; gap: 0.6rem }
.wide-form { max-width: none }
.short-form { max-width: 26rem }

/* Signing in */
.doorway { display: grid; grid-template-columns: 1fr 1fr; min-height: 100dvh }
.doorway > aside {
  display: grid;
  place-content: center;
  justify-items: center;
  gap: 0.75rem;
  padding: 2rem;
  text-align: center;
  color: var(--wool);
  background: #221c26;
}
.doorway > main { width: min(100%, 27rem); margin: auto; padding: 1.5rem }
.sampler { --card: #221c26; width: min(17rem, 34dvh); margin-bottom: 1rem; color-scheme: dark }
.doorway > aside p { margin: 0 }
.wordmark { font-size: 2.25rem; line-height: 1.1 }
.sign-in { width: 100%; max-width: 24rem; margin-inline: auto }
.signed-out { visibility: hidden }
.sign-in-again { width: 26rem; border: 0; background: none; box-shadow: none }
.sign-in-again[open] { display: grid; gap: 1rem }
.sign-in-again > .row { order: -1 }
.sign-in-again::backdrop { background: var(--background) }

@media (max-width: 48rem) {
  .aside-first { grid-template-columns: minmax(0, 1fr); gap: 1.25rem }
  .looms > li { flex-wrap: wrap; justify-content: end }
  .looms > li > div:first-child { flex-basis: 100% }
  .doorway { grid-template: auto 1fr / 1fr }
  .doorway > main { margin-block: 0 }
  .sampler { width: 5.5rem; margin: 0 }
}
