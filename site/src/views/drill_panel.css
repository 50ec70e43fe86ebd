h2 { outline: none }

.ruling, .reading { display: grid; gap: .3rem }
.ruling { padding: .5rem .6rem; border-radius: 8px; background: #e5f2ee }
.ruling h2 { color: var(--you); font-size: 1.4rem }
.wrong { background: #fbeadc }
.wrong h2 { color: var(--rival) }
