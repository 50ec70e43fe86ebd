.help { width: 44rem; max-width: calc(100vw - 1.5rem); font-size: .9rem }
.help > * { margin-block: .45rem 0 }
.help h2 { margin: 0; font-size: 1.6rem; outline: none }
.help h3 { margin-top: .9rem; font-size: 1.1rem }
.help li { margin: 0 }

.cast { display: grid; grid-template-columns: repeat(4, 1fr); padding: .5rem; border-radius: 10px; background: var(--backdrop) }
figure { margin: 0; text-align: center }
figure svg { width: 4rem; margin-inline: auto }
figcaption { margin: 0; font-size: .78rem; line-height: 1.2 }
.keys { display: grid; grid-template-columns: 1fr 1fr; gap: .2rem 2rem }
