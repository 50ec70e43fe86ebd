.advice { display: grid; gap: .35rem; align-content: start }
.advice h3 { color: var(--hot); font-size: 1.1rem }

/* This keeps the panels below from jumping while the rival thinks. */
.roomy { min-height: 8.8rem }
@media (width <= 40rem) { .roomy { min-height: 7.8rem } }
@media (40rem < width <= 74rem) { .roomy { min-height: 6.4rem } }

.mark { padding: .4rem .6rem; border-radius: 8px; background: var(--good-tint) }
.mark.costly { background: var(--costly-tint) }
