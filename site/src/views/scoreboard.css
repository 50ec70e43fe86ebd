.scores { display: grid; grid-template-columns: 1fr 1fr; align-items: center; gap: .4rem; margin: 0 }

.scores div {
  display: flex;
  align-items: center;
  justify-content: space-between;
  gap: .4rem;
  padding: .15rem .55rem;
  border-radius: 8px;
  background: var(--side);
}

.scores dt { color: white; font-weight: 700 }
.scores dd { margin: 0; color: white; font: 700 1.7rem/1.3 var(--font-heading) }
.news { min-height: 2.8em }

/* On a phone the buttons share this row, so a score drops below its name if there's no room. */
@media (max-width: 30rem) {
  .scores { grid-template-columns: auto auto; align-items: stretch }
  .scores div { flex-wrap: wrap; row-gap: 0 }
}
