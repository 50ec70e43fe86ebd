.scene { display: block; width: 100% }
.pavement { fill: var(--pavement) }

.wall { fill: color-mix(in srgb, var(--shop) 32%, white) }
.window { fill: #fff6d8; stroke: var(--shop); stroke-width: 1.5; transition: fill .6s }
.closed .window { fill: #d9d6d2 }
.door, .awning { fill: var(--shop) }
.awning.pale { fill: #fff; stroke: #0001 }
.emblem { color: white }
.paid { --coin-face: var(--side); --coin-ink: white; animation: appear .6s }
.paid.stranger { --coin-ink: var(--ink) }

.name { font-size: 12px; font-weight: 700; fill: var(--side) }
.stranger .name { font-weight: 400; fill: var(--faint) }
.all-served { font: italic 16px var(--font-heading); fill: var(--faint); text-anchor: middle; animation: appear 1.2s }

.moving { transition: translate .6s ease-in-out, opacity .3s .4s, visibility .7s }
.served { opacity: 0; visibility: hidden }
.bag { animation: appear .4s }

.spotlight { fill: #ffd95e66 }
.arrow { fill: none; stroke: var(--you); stroke-width: 2; stroke-linecap: round; stroke-linejoin: round }
