@import "stet/look";

@palette { color: #0d6f73; gray: warm }

:root {
  --font-heading: "Iowan Old Style", "Palatino Linotype", Georgia, "Liberation Serif", serif;
  --font-sans: -apple-system, "Segoe UI", Roboto, "Liberation Sans", sans-serif;
  --ink: #2c2622;
  --faint: #6a6056;
  --paper: #fffdf8;
  --edge: #e0d5c1;
  --pavement: #ece4d4;
  --you: #0d6f73;
  --rival: #b0305c;
  --hot: #c2490b;
  --good-tint: #e5f2ee;
  --costly-tint: #fbeadc;
  --highlight-tint: #fff6d8;
  --highlight-edge: #e6cd7e;
  --button-edge: #d3c5ab;
  --backdrop: #f5eee0;
}

html, body, .page { background: var(--backdrop); color: var(--ink) }
h2, h3 { font-family: var(--font-heading) }

.you { --side: var(--you) }
.rival { --side: var(--rival) }
.stranger { --side: #bdb4a6 }

.bakery { --shop: #a8641a }
.post_office { --shop: #b93c2e }
.pharmacy { --shop: #3f7f3a }
.box_office { --shop: #71479e }
.station { --shop: #30599c }

.page { max-width: 94rem; margin: 0 auto; padding: .6rem 1.1rem 1rem }
.masthead { display: flex; flex-wrap: wrap; align-items: center; gap: .3rem .8rem; margin-bottom: .7rem }
.masthead h1 { margin: 0; font-size: 1.7rem }
.masthead p { margin: 0 auto 0 0; color: var(--faint) }
.masthead .controls { flex-wrap: wrap }

.table-top { display: grid; grid-template-columns: minmax(0, 1fr) 19.5rem; gap: .7rem; align-items: start }
.street, .sidebar { display: grid; grid-template-columns: minmax(0, 1fr); gap: .55rem }

.panel {
  display: grid;
  gap: .5rem;
  padding: .7rem .8rem;
  border: 1px solid var(--edge);
  border-radius: 10px;
  background: var(--paper);
  font-size: .875rem;
  line-height: 1.4;
}

.panel header { display: flex; align-items: center; justify-content: space-between; gap: .5rem }
.panel :is(p, h2, h3) { margin: 0 }
.panel h2 { font-size: 1.15rem; line-height: 1.25 }
.panel h3 { font-size: 1rem; line-height: 1.25 }

.controls { display: flex; gap: .4rem }
.controls button { flex: auto; white-space: nowrap }
.controls button:not(.primary) { border: 1px solid var(--button-edge); background: white }
.controls button:not(.primary, :disabled, [aria-disabled="true"]):hover { background: var(--highlight-tint) }

/* The button that you pressed to call a drill. */
.page button.taken[aria-disabled] { border-color: var(--you); background: var(--you); color: white; box-shadow: 0 0 0 3px #0d6f7344; opacity: 1 }

.refusal { color: var(--rival); font-size: .875rem }

@keyframes appear { from { opacity: 0 } }

@media (prefers-reduced-motion: reduce) {
  * { animation: none !important; transition: none !important }
}

.chart { display: block; width: 100%; max-width: 26rem; margin-inline: auto; overflow: visible }
.chart text { fill: var(--faint); font-size: 10.5px }
.chart .middle { text-anchor: middle }
.chart .before { text-anchor: end }
.chart .axis { fill: none; stroke: #c9bca5 }
.chart .estimated { fill: none; stroke: var(--hot); stroke-width: 1.5; stroke-dasharray: 4 3 }

/* In one column the score comes first, and the coach before the lines that it talks about. */
@media (max-width: 74rem) {
  .page { max-width: 62rem; padding-inline: .5rem }
  .table-top { display: flex; flex-direction: column; align-items: stretch }
  .street, .sidebar { display: contents }
  .scoreboard { order: -3 }
  .lesson, .drills { order: -2 }
  .coach, .call, .review { order: -1 }
}

/* There the score stays in view, unless the window is so low that the lines need all of it. */
@media (max-width: 74rem) and (min-height: 450px) {
  html { scroll-padding-top: 10.5rem }
  .scoreboard { position: sticky; top: 0; z-index: 1; box-shadow: 0 2px 8px #0002 }
}

@media (max-width: 30rem) {
  .masthead .controls { width: 100% }
  .controls button { padding-inline: .5rem }
  .controls svg { display: none }
}

@media (max-width: 24rem) {
  .masthead .controls button { flex-basis: 40% }
}
