.player {
  container-type: inline-size;
  display: grid;
  grid-template-columns: minmax(0, 1fr);
  gap: 0.4rem;
  margin-bottom: 0.9rem;
  padding: 0.6rem 0.75rem;
  border-radius: 10px;
  background: var(--paper);
}

.player:has(.readout) { position: sticky; z-index: 2; top: 0 }

.transport { display: flex; flex-wrap: wrap; align-items: center; gap: 0.7rem }
.transport .primary { min-width: 5.6rem }
.transport input { flex: 1; width: 0; min-width: 0 }

p { margin: 0 }
.invitation, .readout { min-height: 2rem; align-content: center; font-size: 0.85rem; line-height: 1.25 }
.invitation { color: var(--muted-foreground) }

.readout { display: grid; grid-template-columns: 1.4fr 1fr 1fr; gap: 0.2rem 1rem; align-items: center }
.readout p { font-weight: 600 }
.idle p { color: var(--waiting-text) }
.losing p { color: var(--lost) }

.gauge { min-width: 0; font-size: 0.75rem }
.gauge span { display: block }
.gauge div { height: 6px; margin-top: 3px; overflow: hidden; border-radius: 3px; background: var(--accent) }
.gauge i { display: block; height: 100%; background: var(--file) }
.idle p + .gauge i { background: var(--waiting) }

@container (width < 46rem) {
  .readout { grid-template-columns: 1fr 1fr }
  .readout p { grid-column: 1 / -1 }
}

@media (max-width: 40rem) {
  /* Beside three buttons, the slider would have no room. */
  .transport:has(.next-loss) input { order: 1; flex-basis: 100% }
  .readout { min-height: 5.6rem; grid-template-columns: minmax(0, 1fr) }
}
