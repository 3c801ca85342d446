.field { display: grid; gap: 0.2rem; align-content: start; min-width: 0 }
.field label { font-size: 0.85rem }
.input { min-width: 0 }
.input input { flex: 1; width: 100%; min-width: 0 }
.input select { flex: none; width: auto; padding-right: 1.7rem; field-sizing: content }
.input:has([aria-invalid="true"]) { border-color: var(--destructive) }

small { color: var(--muted-foreground); font-size: 0.78rem }
small:empty { display: none }
small.problem { color: var(--destructive) }
