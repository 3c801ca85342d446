.effect { display: flex; align-items: center; gap: 0.6rem; white-space: nowrap; --tone: var(--destructive) }
.saves { --tone: var(--success-mark); font-weight: 600 }
.slight { color: var(--muted-foreground); font-weight: 400 }

.track { flex: none; width: clamp(3rem, 9vw, 8rem); height: 0.6rem; overflow: hidden; border-radius: 3px; background: var(--secondary) }
.track i { display: block; height: 100%; background: var(--tone) }

/* In a narrow table, each bar goes under its words. */
@container (width < 46rem) {
  .effect { flex-direction: column-reverse; align-items: start; gap: 0.15rem; min-width: 10em; white-space: normal; text-align: start }
  .track { width: 6rem; height: 0.4rem }
}
