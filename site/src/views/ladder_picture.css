.ladder {
  display: grid;
  grid-template-columns: 6.5rem minmax(0, 1fr) 5rem;
  grid-template-rows: auto 40rem;
  padding-bottom: 1rem;
  font-size: 0.78rem;
  line-height: 1.2;
}

p { margin: 0 }

.stops { grid-column: 2; padding-bottom: 0.6rem }
.ends { display: flex; justify-content: space-between; margin: 0 -0.8rem 0.2rem -1.3rem; font-size: 0.9rem }
.spans { display: flex; align-items: end }
.spans p { flex: 1; min-width: 0; padding: 0 0.2rem; text-align: center }
.spans span { display: block }
.spans span:first-child { overflow: hidden; text-overflow: ellipsis }
.spans span + span { color: var(--muted-foreground) }

.rounds, .plot, .clock { position: relative; grid-row: 2 }
.plot { border-inline: 2px solid var(--foreground) }
svg { display: block; width: 100%; height: 100%; overflow: hidden }
line, polyline { fill: none; vector-effect: non-scaling-stroke }

.rule { stroke: var(--border) }
.router { stroke: var(--input); stroke-dasharray: 2 4 }
.opener { stroke: var(--handshakes); stroke-width: 1.75 }
.request { stroke: var(--distance) }
.packets { --ink: var(--file) }
.resent { --ink: var(--resent) }
.packets polyline { stroke: var(--ink); stroke-width: 1.25 }
.packets polygon { fill: var(--ink); opacity: 0.14 }
.thrown_away polyline { stroke-dasharray: 3 5; stroke-width: 1 }
.thrown_away polygon { opacity: 0.05 }
.lost polyline { stroke: var(--lost); stroke-width: 2 }
.replies polyline { stroke: var(--relaying); stroke-width: 0.75; opacity: 0.75 }
.replies polygon { fill: var(--relaying); opacity: 0.08 }

.round { position: absolute; inset-inline: 0 0.8rem; display: grid; justify-items: end; margin-top: -0.4em; text-align: right }
.round span { color: var(--muted-foreground) }
.round i { min-width: 2px; height: 4px; margin-top: 2px; border-radius: 2px; background: var(--file) }

.greeting { position: absolute; right: calc(100% + 0.6rem); translate: 0 -50%; color: var(--muted-foreground); white-space: nowrap }
.greeting:not(.from-server) { right: 0.4rem; padding: 0 0.2rem; border-radius: 3px; background: var(--card) }

.pause, .timeout { position: absolute; left: -5px; display: flex; align-items: center }
.pause::before, .timeout::before { content: ""; flex: none; width: 8px; height: 100%; border-radius: 4px; background: var(--waiting) }
.timeout::before { background: var(--timeout) }

.pause span, .timeout span {
  margin-left: 0.25rem;
  padding: 0 0.25rem;
  border-radius: 3px;
  background: color-mix(in srgb, var(--card) 88%, transparent);
  color: var(--waiting-text);
  font-weight: 600;
  white-space: nowrap;
}

.timeout span { color: var(--lost); white-space: normal }

.cross { position: absolute; left: 100%; display: flex; translate: -50% -50%; color: var(--lost); font-size: 1.3rem }
.cross :global(svg) { width: 1em; height: 1em; stroke-width: 3.5 }
.cross.reached { z-index: 1 }

.clock span { position: absolute; left: 0.5rem; right: 0; translate: 0 -50%; color: var(--muted-foreground); overflow-wrap: anywhere }

@media (max-width: 40rem) {
  .ladder { grid-template-columns: 5rem minmax(0, 1fr) 3.2rem; font-size: 0.7rem }

  /* Eight links leave room for only one line each, in which the name gives way to the speed. */
  .crowded p { display: flex; justify-content: end; align-items: center; gap: 0.4rem; max-height: 9rem; padding: 0; writing-mode: vertical-rl; white-space: nowrap }
}

/* It veils what hasn't happened yet. */
.playhead {
  position: absolute;
  inset: auto -6px 0;
  border-top: 2px solid var(--foreground);
  background: color-mix(in srgb, var(--card) 85%, transparent);
}

.playhead span {
  position: absolute;
  z-index: 1;
  left: 100%;
  padding: 0.15rem 0.3rem;
  border-radius: 4px;
  translate: 0 -55%;
  background: var(--foreground);
  color: var(--background);
  white-space: nowrap;
}

/* The playhead's time makes way for a cross. */
.plot:has(.cross) .playhead span { margin-left: 0.25rem }
