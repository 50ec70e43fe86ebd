.scores { display: grid; grid-template-columns: 1fr 1fr; align-items: center; gap: .4rem; margin: 0 }

.scores div {
  display: flex;
  align-items: center;
  justify-content: space-between;
  gap: .4rem;
  padding: .15rem .55rem;
  border-radius: 8px;
  background: var(--side);
}

.scores dt { color: white; font-weight: 700 }
.scores dd { margin: 0; color: white; font: 700 1.7rem/1.3 var(--font-heading) }

/* The words change with each turn, so they keep room for their longest, and no button jumps. */
.news { min-height: 3lh }
.closing { min-height: 1lh; align-content: center; font-size: .8125rem }
.controls { display: grid; grid-template-columns: 1fr 1fr }

@media (max-width: 74rem) {
  .scoreboard { grid-template-areas: "scores controls" "news closing"; grid-template-columns: 1fr 17rem }
  .scores { grid-area: scores }
  .news { grid-area: news; min-height: 2lh }
  .closing { grid-area: closing; min-height: 2lh }
  .controls { grid-area: controls }
}

@media (max-width: 52rem) {
  .scoreboard { grid-template-areas: "scores scores" "closing controls" "news news"; grid-template-columns: 1fr 14rem; gap: .3rem; padding-block: .5rem }
  .scores dd { font-size: 1.3rem }
}

@media (max-width: 30rem) {
  .scoreboard { grid-template-columns: 1fr 8rem }
  .news { min-height: 3lh }
  .controls { grid-template-columns: 1fr auto }
}
