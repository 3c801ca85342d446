.headline { display: flex; flex-wrap: wrap; gap: 0.75rem 2rem; margin-bottom: 1.25rem }

.total { display: grid; align-content: start; min-width: 9rem }
.total span, .total small { color: var(--muted-foreground) }
.total strong { font-size: 3rem; line-height: 1.1; letter-spacing: -0.03em }

.verdict { flex: 1 1 20rem }
.verdict h2 { font-size: 1.6rem }
.verdict p { margin: 0.4rem 0 0; max-width: 42rem; font-size: 1.02rem; overflow-wrap: anywhere }

.verdict mark {
  padding: 0 0.1em;
  border-radius: 0;
  background: linear-gradient(transparent 58%, color-mix(in srgb, var(--share) 45%, transparent) 58%);
  color: inherit;
}

.time-bar { display: flex; height: var(--bar-height, 2.5rem); overflow: hidden; border-radius: 6px }
.time-bar span { flex: none; background: var(--share) }

@media (prefers-reduced-motion: no-preference) {
  .time-bar span { transition: width 250ms }
}

.legend, .facts { display: grid; grid-template-columns: repeat(3, 1fr); gap: 0.9rem 1.25rem }
.legend { margin: 1rem 0 0 }
.legend dd, .facts dd { margin: 0 }
.legend dt { color: var(--foreground); font-weight: 500 }
.legend > div { padding-left: 0.7rem; border-left: 5px solid var(--share) }
.legend > .nothing { border-left-color: var(--border) }
.legend b, .facts b { color: var(--foreground); font-size: 1.15rem }
.amount span { color: var(--muted-foreground) }
.meaning, .facts dd { color: var(--muted-foreground); font-size: 0.8rem; overflow-wrap: anywhere }

.facts { grid-template-columns: repeat(4, 1fr); margin: 1.1rem 0 0; padding-top: 1rem; border-top: 1px solid var(--border) }
.unbroken { white-space: nowrap }

@media (max-width: 40rem) {
  .legend, .facts { grid-template-columns: 1fr 1fr }
}
