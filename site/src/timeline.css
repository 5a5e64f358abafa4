.timeline { --columns: 13.5rem minmax(0, 1fr) 8.5rem }
ol { margin: 0; padding: 0; list-style: none }
li { display: grid; grid-template-columns: var(--columns); gap: 0 1rem; border-top: 1px solid var(--border) }
p { display: grid; align-content: center; margin: 0; padding-block: 0.45rem }
small { color: var(--muted-foreground) }
.what a { overflow: hidden; color: inherit; font-weight: 600; text-decoration: none; text-overflow: ellipsis; white-space: nowrap }
.what strong { font-weight: 600 }
.what a:hover { text-decoration: underline }
.when { text-align: end }
.late .when > * { color: var(--destructive) }

.axis { position: relative; height: 1.35rem; margin-inline: 14.5rem 9.5rem; color: var(--muted-foreground); font-size: 0.75rem }
.axis span { position: absolute; white-space: nowrap }
.track { position: relative; min-height: 1.5rem; border-left: 1px solid var(--border) }
.track > span { position: absolute; top: 50%; translate: 0 -50% }
.month { height: 100%; border-left: 1px solid var(--border) }

/* Red means late here, so a bar doesn't take its carpet's dye. */
.bar {
  min-width: 4px;
  height: 1.1rem;
  border-radius: 2px;
  background: repeating-linear-gradient(90deg, #fff3 0 1px, transparent 0 4px) light-dark(#3a5a94, #5f83c4);
}
.late .bar { background-color: var(--destructive) }
.off {
  min-width: 3px;
  height: 100%;
  background: repeating-linear-gradient(135deg, var(--muted-foreground) 0 1px, transparent 0 6px) color-mix(in srgb, var(--card) 70%, transparent);
}
.promise { z-index: 1; width: 0.7rem; height: 0.7rem; rotate: 45deg; border: 2px solid var(--foreground); background: var(--card) }
.track > .promise { translate: -50% -50% }
.late .promise { border-color: var(--card); outline: 2px solid var(--destructive); background: var(--destructive) }

.legend { display: flex; flex-wrap: wrap; gap: 0.25rem 1.25rem; justify-content: end; max-width: none; padding: 0; color: var(--muted-foreground); font-size: 0.8rem }
.legend > span { display: flex; align-items: center; gap: 0.5rem }
.legend .bar, .legend .off { width: 1.75rem; height: 0.7rem }

@media (max-width: 44rem) {
  li { grid-template: "what when" "track track" / minmax(0, 1fr) auto; padding-bottom: 0.5rem }
  .what { grid-area: what }
  .when { grid-area: when }
  .track { grid-area: track }
  .axis { margin-inline: 0 }
}
