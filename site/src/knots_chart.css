.chart { position: relative; height: 10rem; margin-block: 1rem 3rem; border-bottom: 1px solid var(--border) }
ol { display: flex; gap: 4px; height: 100%; margin: 0; padding: 0; list-style: none }
li { position: relative; display: flex; flex: 1; align-items: end; margin: 0 }
small { position: absolute; top: calc(100% + 0.3rem); width: 100%; color: var(--muted-foreground); font-size: 0.72rem; line-height: 1.25; text-align: center }
.day-off { background: var(--muted) }
.column { width: 100%; border-radius: 2px 2px 0 0; background: repeating-linear-gradient(#fff3 0 1px, transparent 0 4px) #3a5a94 }
.pace-line { position: absolute; inset-inline: 0; border-top: 2px dashed var(--weld); pointer-events: none }
