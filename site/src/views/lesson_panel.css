.lesson { padding: .9rem 1rem 1rem; margin-bottom: .3rem; background: var(--highlight-tint); border-color: var(--highlight-edge) }
.lesson h2 { font-size: 1.5rem }
.lesson p { font-size: 1rem; min-height: 2.8em }
nav { display: flex; flex-wrap: wrap; gap: .3rem }
nav button { background: white }
nav button[aria-current="true"] { background: var(--ink); color: white }
