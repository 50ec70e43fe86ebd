.drills {
  display: flex;
  flex-wrap: wrap;
  align-items: center;
  gap: .4rem .8rem;
  margin-bottom: .3rem;
  padding-block: .45rem;
  border-color: var(--highlight-edge);
  background: var(--highlight-tint);
  outline: none;
}

.drills h2 { font-size: 1.5rem; overflow-wrap: anywhere }
.tallies { margin: 0 auto 0 0; padding: 0; list-style: none; font-size: .8rem; line-height: 1.3 }
.tallies li { margin: 0 }
form { display: flex; flex-direction: row; gap: .4rem; margin: 0 }
form input { width: 5rem }
form button { border: 1px solid var(--button-edge); background: white }
.refusal { width: 100%; text-align: end }

@media (max-width: 30rem) {
  .drills h2 { font-size: 1.3rem }
  form, form input, .controls { flex: auto }
  .refusal { text-align: start }
}
