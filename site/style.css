@import "stet/look";
@palette { color: #3fa58a }

:root {
  --font-heading: "Iowan Old Style", "Palatino Linotype", Palatino, Georgia, serif;
  --edge: 14px;
}

html, body { height: 100%; overflow: hidden; background: #10261f; }
canvas { position: fixed; inset: 0; width: 100%; height: 100%; touch-action: none; }

.glass {
  color: #f3f6ec;
  background: rgb(10 28 28 / 0.9);
  border: 1px solid rgb(255 255 255 / 0.12);
  border-radius: 12px;
  box-shadow: 0 4px 18px rgb(0 0 0 / 0.25);
}

.title { position: fixed; top: var(--edge); left: var(--edge); padding: 10px 14px; pointer-events: none; }
.title h1 { margin: 0; font-size: 1.25rem; font-weight: 600; }
.title p { margin: 2px 0 0; font-size: 0.82rem; }

.toolbar { position: fixed; right: var(--edge); bottom: var(--edge); display: flex; gap: 2px; max-width: calc(100vw - 2 * var(--edge)); padding: 4px; }
.toolbar button { color: inherit; }
.toolbar .clock { flex: none; align-self: center; min-width: 2.9em; padding: 0 4px; text-align: center; font-weight: 600; }
.clock { font-variant-numeric: tabular-nums; }
.toolbar [aria-pressed="true"] { background: rgb(255 255 255 / 0.2); }

.dot { display: inline-block; flex: none; width: 0.7em; height: 0.7em; border-radius: 50%; }

.bank { position: fixed; aspect-ratio: 1; translate: -50% -50%; border-radius: 50%; }
.terrace { display: grid; place-items: center; width: 100%; height: 100%; min-height: 0; padding: 0; border-radius: 50%; color: #fff; cursor: pointer; }
.terrace svg { box-sizing: content-box; width: clamp(14px, 1.4vmax, 22px); height: auto; padding: 0.6vmax; border-radius: 50%; background: rgb(10 28 28 / 0.6); }
.terrace:hover, .terrace[aria-expanded="true"] { background: none; box-shadow: 0 0 0 3px rgb(255 255 255 / 0.75); }
.terrace, .floating-backdrop { touch-action: none; }
.choices { display: contents; }

/* Ten rows have to fit above or below their item, which may be halfway down a phone. */
.rates { display: grid; grid-auto-flow: column; grid-template: repeat(10, 2.2rem) / repeat(4, 4.4rem); font-variant-numeric: tabular-nums; }
.rates button { min-height: 0; padding-block: 0; }

.tag { position: absolute; left: 50%; top: 50%; translate: -50% -50%; width: max-content; pointer-events: none; display: grid; padding: 5px 10px 6px; font-size: 0.78rem; line-height: 1.3; white-space: nowrap; font-variant-numeric: tabular-nums; }
.tag strong { display: flex; align-items: center; gap: 0.45em; font-size: 1.1em; }
.tag .rate { margin-left: -0.2em; font-size: 0.8em; font-weight: 400; }
.tag small { font-size: 0.85em; color: #a9bdb2; }
.trend { width: 100%; height: 20px; margin-top: 4px; overflow: visible; contain: size; }
.trend polyline { fill: none; stroke: currentColor; stroke-width: 1.5; stroke-linejoin: round; vector-effect: non-scaling-stroke; }
.food { color: #b4ee58; }
.ducks { color: #fff6e6; }

.ledger { position: fixed; left: var(--edge); bottom: var(--edge); max-width: calc(100vw - 42rem); padding: 8px 12px; font-size: 0.78rem; line-height: 1.45; font-variant-numeric: tabular-nums; pointer-events: none; }
.ledger p { margin: 0; color: #c9d8cf; }
.ledger b { color: #fff; font-weight: 600; }

.duck-card { position: fixed; top: var(--edge); right: var(--edge); width: 17rem; padding: 4px 12px 10px; font-size: 0.78rem; font-variant-numeric: tabular-nums; }
.duck-card header { display: flex; align-items: center; justify-content: space-between; margin-right: -8px; }
.duck-card h2 { margin: 0; font-size: 1rem; }
.duck-card p { margin: 0; color: #c9d8cf; }
.duck-card b, .duck-card .verdict { color: #fff; font-weight: 600; }
.bar { display: grid; grid-template-columns: 5.2rem 1fr 4.4rem; align-items: center; gap: 4px; }
.bar b { text-align: right; }
.bar i { height: 7px; border-radius: 4px; background: #b4ee58; transition: width 0.25s; }
.bar + .bar i { background: #8fc4de; }

.record { position: fixed; top: var(--edge); right: var(--edge); width: min(24rem, 100vw - 2 * var(--edge)); max-height: calc(100dvh - 2 * var(--edge) - 6.5rem); overflow-y: auto; padding: 6px 12px 10px; background: #0c1e1e; font-size: 0.82rem; font-variant-numeric: tabular-nums; outline: none; }
.record header { display: flex; align-items: center; gap: 4px; margin-right: -6px; }
.record h2 { flex: 1; margin: 0; font-size: 1rem; }
.record h3 { margin: 8px 0 2px; font: inherit; font-weight: 600; }
.record p { margin: 4px 0 0; color: #c9d8cf; }
.record b { color: #fff; font-weight: 600; }
.record td, .record th { height: auto; padding-block: 2px; background: none; font-size: 0.82rem; }
.legend { display: flex; flex-wrap: wrap; align-items: center; gap: 2px 10px; margin: 6px 0; font-size: 0.75rem; }
.legend select { width: auto; margin-right: auto; }
.legend span::before { content: ""; display: inline-block; width: 1em; margin-right: 0.3em; border-top: 2px solid; vertical-align: middle; }
.legend .mark::before { border-top-style: dotted; }
.mark { color: #ffb46b; }
.chart { display: block; width: 100%; }
.chart text { fill: #c9d8cf; font-size: 12px; text-anchor: middle; }
.chart .share { text-anchor: end; }
.chart .rule { stroke: rgb(255 255 255 / 0.14); }
.chart .mark { stroke: currentColor; stroke-width: 1.5; stroke-dasharray: 2 3; }
.chart polyline { fill: none; stroke: currentColor; stroke-width: 1.5; stroke-linejoin: round; stroke-linecap: round; }
.chart circle { fill: currentColor; }

/* While the record is open, a duck's card has the title's place. */
main:has(.record) .duck-card { right: auto; left: var(--edge); }
main:has(.record):has(.duck-card) .title { visibility: hidden; }

.help { width: min(44rem, calc(100vw - 2rem)); max-width: none; font-size: 0.92rem; }
.help h2 { font-family: var(--font-heading); font-size: 1.4rem; outline: none; }
.help dl { display: grid; grid-template-columns: repeat(auto-fit, minmax(min(16rem, 100%), 1fr)); column-gap: 2rem; }
.help p, .help dl { margin: 0.7em 0; color: inherit; }

.experiment { width: min(44rem, calc(100vw - 1rem)); max-width: none; }
.experiment h2 { font-family: var(--font-heading); font-size: 1.4rem; }
.experiment form { gap: 12px; }
.experiment p { margin: 0; font-size: 0.85rem; }
.scene { align-items: start; }
.scene small { display: block; }
.pair { display: grid; grid-template-columns: 1fr 1fr; gap: 12px; }

.zoom { position: fixed; right: calc(var(--edge) - 8px); bottom: calc(var(--edge) + 42px); }

/* The toolbar's words give way to its icons, but a screen reader still has them. */
@media (max-width: 1000px) {
  .words { position: absolute; width: 1px; overflow: hidden; clip-path: inset(50%); }
  .toolbar button { flex: 0 1 auto; width: 2.25rem; min-width: 0; padding: 0; }
  .ledger { max-width: calc(100vw - 23rem); }
}

@media (max-width: 900px), (max-height: 560px) {
  :root { --edge: 6px; }
  .title { padding: 6px 10px; }
  .title h1 { font-size: 1rem; }
  .title p, .ledger { font-size: 0.7rem; }
  .tag { padding: 3px 6px; font-size: 0.6rem; border-radius: 8px; }
  .tag strong:has(.rate) { gap: 0.35em; }
  .ledger { padding: 4px 8px; }
  .duck-card { width: 15rem; padding: 0 8px 6px; font-size: 0.7rem; line-height: 1.35; }
  .duck-card h2 { font-size: 0.9rem; }
  .ledger p + p, .zoom, .trend, .rate span { display: none; }
}

@media (max-width: 600px) and (orientation: portrait) {
  .ledger { bottom: calc(var(--edge) + 56px); left: auto; right: var(--edge); max-width: none; }
}

@media (max-height: 560px) and (orientation: landscape) {
  .record { max-height: calc(100dvh - 2 * var(--edge) - 3.6rem); }
}

@media (max-width: 640px) {
  main:has(.record) :is(.title, .duck-card) { visibility: hidden; }
}

@media (max-width: 520px) {
  main:has(.duck-card) .title { visibility: hidden; }
}
