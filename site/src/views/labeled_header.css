/* An estimate is dashed wherever it appears, and whatever has been solved is solid. */
.certainty { padding: 0 .5rem; border: 1px dashed var(--hot); border-radius: 1rem; color: var(--hot); font-size: .72rem; font-weight: 700; white-space: nowrap }
.certainty.solved { border: 1px solid var(--ink); background: var(--ink); color: white }
