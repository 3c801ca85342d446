@import "stet/look";

@palette { color: #1f66d0; gray: warm }

:root {
  --radius: 8px;
  --font-heading: "Iowan Old Style", "Palatino Linotype", Palatino, Georgia, serif;
  --paper: light-dark(#f7f4ee, #141312);

  /* Each share of the time keeps its color in every picture. */
  --file: light-dark(#1f66d0, #5b9bff);
  --headers: light-dark(#5cc3e6, #9be0f7);
  --relaying: light-dark(#8b8680, #8b8680);
  --distance: light-dark(#169873, #3cc49b);
  --handshakes: light-dark(#8a55d0, #b58cf0);
  --waiting: light-dark(#f0971a, #f5ab3d);
  --waiting-text: light-dark(#9a5300, #f5ab3d);
  --lost: light-dark(#d2303f, #ff6b78);

  /* The ladder's packets that are sent again, and its waits for a timeout. */
  --resent: light-dark(#2b2622, #f3efe8);
  --timeout: repeating-linear-gradient(135deg, var(--lost) 0 3px, var(--card) 3px 6px);
}

.share-file, .blame-link { --share: var(--file) }
.share-headers, .blame-headers { --share: var(--headers) }
.share-relaying, .blame-relaying { --share: var(--relaying) }
.share-distance, .blame-distance { --share: var(--distance) }
.share-handshakes, .blame-handshakes { --share: var(--handshakes) }
.share-waiting, .blame-window, .blame-slow_start { --share: var(--waiting) }
.share-lost, .blame-lost_packets { --share: var(--lost) }

body { background: var(--paper) }

.page {
  max-width: 82rem;
  margin-inline: auto;
  padding: clamp(0.75rem, 2.5vw, 2rem);
  font-variant-numeric: tabular-nums;
}

.masthead { margin-bottom: 1.25rem }
.masthead .title { display: flex; justify-content: space-between; align-items: center; gap: 1rem }
.masthead h1 { margin: 0; font-size: clamp(1.7rem, 4vw, 2.5rem); line-height: 1.15 }
.masthead p { margin: 0.35rem 0 1rem; color: var(--muted-foreground); font-size: 1.05rem }

.examples { display: flex; flex-wrap: wrap; gap: 0.4rem }
.examples button { border-radius: 2rem; white-space: nowrap }
.examples [aria-pressed="true"] { background: var(--foreground); color: var(--background) }

.workbench { display: grid; grid-template-columns: 22rem 1fr; gap: 1rem; align-items: start }
.results { display: grid; gap: 1rem; min-width: 0 }
.stale > .panel { opacity: 0.45 }

/* It lies over the results, so that they don't jump each time a field is cleared. */
.results > .alert { position: fixed; z-index: 2; inset: auto 1rem 1rem; width: fit-content; margin: 0 0 0 auto; border: 1px solid var(--warning-mark) }

/* In one column, the answer comes before the form. */
@media (width <= 60rem) {
  .workbench { grid-template-columns: minmax(0, 1fr) }
  .results { display: contents }
  .summary { order: -1 }
  .examples { flex-wrap: nowrap; overflow-x: auto; padding-bottom: 0.3rem }
  .examples button { flex: none }
}

.panel {
  min-width: 0;
  padding: clamp(0.9rem, 2vw, 1.5rem);
  border: 1px solid var(--border);
  border-radius: 14px;
  background: var(--card);
}

.panel h2 { margin: 0; font-size: 1.35rem }
.panel .lead { margin: 0.2rem 0 1rem; color: var(--muted-foreground) }
.panel > header { display: flex; flex-wrap: wrap; justify-content: space-between; align-items: center; --gap: 0 }

.savings { container-type: inline-size; --background: var(--card) }
.savings th:nth-child(4) { text-align: start }

/* The table wraps in place of scrolling sideways. Only a name may break in the middle of a word. */
.savings td { white-space: normal; overflow-wrap: normal }
.savings td:first-child { overflow-wrap: anywhere }
.savings td:nth-child(2) { min-width: 4em }
.savings td.numeric { white-space: nowrap }

@media (60rem < width < 75rem) {
  .savings :is(th, td) { padding-inline: 0 0.9rem; font-size: 0.875rem }
}
