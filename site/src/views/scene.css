.scene { display: block; width: 100% }
.closed { background: linear-gradient(#e4d6ec, #fde3c4 75%) }
.pavement { fill: var(--pavement) }

.wall { fill: color-mix(in srgb, var(--shop) 32%, white) }
.window { fill: var(--highlight-tint); stroke: var(--shop); stroke-width: 1.5; transition: fill .6s }
.closed .window { fill: #d9d6d2 }
.door, .awning { fill: var(--shop) }
.awning.pale { fill: #fff; stroke: #0001 }
.emblem { color: white }
.paid { animation: appear .6s }
.paid, .closed .place { --coin-face: var(--side); --coin-ink: white }
.paid.stranger, .closed .place.stranger { --coin-ink: var(--ink) }

.name { font-size: 12px; font-weight: 700; fill: var(--side) }
.stranger .name { font-weight: 400; fill: var(--faint) }

.moving { transition: translate .6s ease-in-out, opacity .3s .4s, visibility .7s }
.inside { opacity: 0; visibility: hidden }
.bag { animation: appear .4s }

.spotlight { fill: #ffd95e66 }
.arrow { fill: none; stroke: var(--you); stroke-width: 2; stroke-linecap: round; stroke-linejoin: round }

@media (max-width: 30rem) {
  .place { scale: 1.2 }
  .name { font-size: 15px }
}
