.shadow { fill: #0002 }
.legs { fill: none; stroke: var(--ink); stroke-width: 3.5; stroke-linecap: round; stroke-linejoin: round }
.coat { fill: var(--side) }
.arm { fill: none; stroke: #0003; stroke-width: 4; stroke-linecap: round }
.eye, .hat { fill: var(--ink) }
.hair { fill: #7d7368 }
.leaving { scale: -1 1 }
.parcel { fill: #f0d9ac; stroke: #8a6636 }
.skin-0 { fill: #f2c9a4 }
.skin-1 { fill: #b57b52 }
.skin-2 { fill: #e3ab7e }
.skin-3 { fill: #936140 }

text { text-anchor: middle; font-weight: 700; fill: var(--ink) }
.excuse path { fill: white; stroke: var(--side); stroke-width: 1.3 }
.excuse text { fill: var(--side); font-size: 10px }

.suitcase rect { fill: var(--side); stroke: var(--ink); stroke-width: 1.2 }
.handle { fill: none; stroke: var(--ink); stroke-width: 1.8; stroke-linejoin: round }
.straps { stroke: #fffa; stroke-width: 1.5 }

.coin circle { fill: var(--coin-face, #f6cd5b); stroke: #0004 }
.coin text { fill: var(--coin-ink, var(--ink)); font-size: 11.5px }
@media (max-width: 30rem) { .coin text { font-size: 13px } }
