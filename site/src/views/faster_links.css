.lead b { color: var(--foreground) }

ol { display: grid; grid-template-columns: auto minmax(0, 1fr) auto; gap: 0.6rem 0.9rem; margin: 0; padding: 0; --bar-height: 1.4rem }
li { display: grid; grid-column: 1 / -1; grid-template-columns: subgrid; align-items: center; margin: 0 }
.times span { color: var(--muted-foreground) }

.bar { position: relative }
.expected { width: 3px; border-radius: 2px; background: var(--foreground); box-shadow: 0 0 0 1px var(--card) }
.bar .expected { position: absolute; inset-block: -3px; translate: -50% }

.note { display: flex; justify-content: center; gap: 0.5rem; margin: 1rem 0 0; font-size: 0.8rem }

@media (max-width: 40rem) {
  ol { column-gap: 0.5rem; font-size: 0.8rem }
  .times span { display: block }
}
