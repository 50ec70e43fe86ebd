h2 { outline: none }

.ruling, .reading { display: grid; gap: .3rem }
.ruling { padding: .5rem .6rem; border-radius: 8px; background: var(--good-tint) }
.ruling h2 { color: var(--you); font-size: 1.4rem }
.wrong { background: var(--costly-tint) }
.wrong h2 { color: var(--rival) }
