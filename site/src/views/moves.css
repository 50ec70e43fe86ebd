/* The columns match the shop and the places in scene.stet. */
.moves {
  display: grid;
  grid-template-columns: minmax(0, 128fr) repeat(6, minmax(0, 72fr));
  min-height: 2.05rem;
  padding-bottom: .3rem;
  background: var(--pavement);
}

.moves > div { display: flex; flex-wrap: wrap; justify-content: center; align-content: start; gap: 3px }

.move {
  display: flex;
  align-items: center;
  justify-content: center;
  gap: .3rem;
  width: auto;
  height: 1.75rem;
  min-height: 0;
  padding: 0 .35rem;
  border: 1px solid color-mix(in srgb, var(--you) 60%, white);
  border-radius: 7px;
  background: white;
  color: var(--you);
  font-size: .8rem;
  font-weight: 700;
  cursor: pointer;
  transition: opacity .2s;
}

.suggested { border-color: var(--hot); background: var(--hot); color: white; box-shadow: 0 0 0 3px #c2490b44 }
.move[aria-disabled="true"] { opacity: .4; cursor: default }

@media (hover: hover) {
  .move:hover { background: var(--you); color: white }
}

@media (max-width: 52rem) {
  .move { min-width: 2.4rem; height: 2.1rem; padding: 0 .2rem; gap: .15rem; font-size: .7rem }
}
