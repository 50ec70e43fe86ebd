.line {
  position: relative;
  display: grid;
  grid-template-columns: minmax(13rem, 2fr) 5.2fr 13rem;
  background: var(--paper);
  border: 1px solid var(--edge);
  border-radius: 10px;
}

.board { display: flex; flex-direction: column; justify-content: end; min-width: 0; background: linear-gradient(#e6f0f2, var(--paper) 70%) }

.all-served { margin: 0; background: var(--pavement); font: italic 1rem/2.05rem var(--font-heading); text-align: center }

.sign { padding: .4rem .5rem .4rem .7rem }
.sign header { display: flex; align-items: center; gap: .2rem }
.sign h2 { margin: 0 auto 0 0; font: 700 1.15rem/1.25 var(--font-heading); color: var(--shop) }
.spare { width: 17px }
.sign ul { display: grid; gap: 2px; margin: 2px 0 0; padding: 0; font-size: .74rem; line-height: 1.22; color: var(--faint) }
.sign li { display: grid; grid-template-columns: 1.15rem 1fr; margin: 0 }
.sign b { color: var(--ink) }

.flags { position: absolute; top: -.55rem; right: .5rem; display: flex; gap: .3rem }
.advised { --side: var(--hot) }
.line:has(.advised) { border-color: var(--hot); box-shadow: 0 0 0 1px var(--hot) }

.flag {
  padding: 0 .5rem;
  border-radius: 1rem;
  background: var(--side);
  color: white;
  font-size: .7rem;
  font-weight: 700;
  line-height: 1.5;
  animation: appear .4s;
}

@media (max-width: 52rem) {
  .line { grid-template-columns: minmax(0, 1fr) 13rem }
  .board { grid-area: 2 / 1 / 3 / 3; border-radius: 0 0 9px 9px; overflow: hidden }
  .sign { padding-right: 0 }
}

/* A phone has no room for the rules beside the gauge, so that goes under the line. */
@media (max-width: 30rem) {
  .line { grid-template-columns: minmax(0, 1fr) }
  .board { grid-area: auto; border-radius: 0 }
  .sign { padding-right: .5rem }
}
