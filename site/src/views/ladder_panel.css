.controls { display: flex; justify-content: space-between; flex-wrap: wrap; align-items: center; gap: 0.5rem 1.5rem; margin-bottom: 1rem }

/* The slider's width mustn't follow the words beside it, or it would shift while it's dragged. */
.window-slider { display: grid; grid-template-columns: auto 1fr 9.5rem; width: min(100%, 30rem); align-items: center; gap: 0.7rem }
.window-slider input { width: 100%; min-width: 0 }

.pager { display: flex; align-items: center }
.pager span { min-width: 9rem; text-align: center }

/* Beside four buttons that suit a finger, the times may need two lines. */
@media (max-width: 24rem) {
  .pager { width: 100% }
  .pager span { flex: 1; min-width: 0 }
}

.key { display: flex; flex-wrap: wrap; justify-content: center; gap: 0.3rem 1.2rem; margin: 0; padding: 0; list-style: none; font-size: 0.8rem }
.key + .key { margin-top: 0.3rem }
.key li { display: flex; align-items: center; gap: 0.4rem; margin: 0 }
.key li::before { content: ""; width: 1.1rem; height: 3px; background: var(--share) }
.key .share-lost :global(svg) { margin-left: -0.8rem; color: var(--lost); stroke-width: 3.5 }
.key-thrown-away { --share: repeating-linear-gradient(90deg, var(--file) 0 3px, transparent 3px 7px) }
.key-resent { --share: var(--resent) }
.key-timeout { --share: var(--timeout) }
.key .key-timeout::before { height: 8px }
