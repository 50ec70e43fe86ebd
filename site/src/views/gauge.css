.gauge {
  display: grid;
  grid-template-columns: minmax(0, 5.4rem) 6.3rem;
  justify-content: center;
  align-content: center;
  align-items: end;
  gap: .45rem;
  padding: .3rem;
  text-align: center;
}

svg { display: block; width: 100%; fill: var(--ink) }
small { display: block; color: var(--faint); font-size: .7rem; line-height: 1.2 }

.band { fill: none; stroke-width: 12; transition: stroke .6s }
.band-0 { stroke: #a9cbd4 }
.band-1 { stroke: #f0d67c }
.band-2 { stroke: #f2ae4e }
.band-3 { stroke: #e5782c }
.band-4 { stroke: #c23a1b }
.settled .band { stroke: var(--pavement) }
.needle { transition: rotate .8s cubic-bezier(.3, 1.3, .5, 1) }
.next-needle { stroke: var(--you); stroke-width: 2; stroke-dasharray: 3 2 }

.urgency { margin: 0; font: 700 1.2rem/1.5rem var(--font-heading); white-space: nowrap }
.settled .urgency { color: var(--faint) }

/* The shadow thickens the badge without taking up room, so nothing moves when it appears. */
.collect {
  width: max-content;
  margin-inline: auto;
  padding-inline: .25rem;
  border-radius: 1rem;
  background: var(--hot);
  box-shadow: 0 0 0 2px var(--hot);
  color: white;
  font-weight: 700;
}

.results { display: block; margin: 0 }
.results div { display: flex; align-items: baseline; justify-content: space-between; line-height: 1.5rem }
.results div + div { border-top: 1px solid var(--edge) }
dt { color: var(--faint); font-size: .74rem; white-space: nowrap }
dd { margin: 0; color: var(--side, var(--ink)); font-size: 1.05rem; font-weight: 700 }

.cover {
  display: flex;
  align-items: center;
  justify-content: center;
  gap: .4rem;
  min-height: 4.75rem;
  margin: .3rem;
  border-radius: 7px;
  background: repeating-linear-gradient(135deg, var(--backdrop) 0 8px, var(--paper) 8px 16px);
  color: var(--faint);
  font-size: .8rem;
}

/* On a phone the gauge has a row to itself, which is wide and should be low. */
@media (max-width: 30rem) {
  .gauge { grid-template-columns: 5.4rem 8rem; gap: 1.5rem }
  svg { width: 4.4rem; margin-inline: auto }
  .results div { line-height: 1.3rem }
}
