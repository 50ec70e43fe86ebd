.close-up header { gap: .3rem }
header :global([role="tablist"]) { gap: 0; margin: 0 }
header :global([role="tab"]) { min-height: 1.8rem; height: auto; padding: .2rem .5rem }
section :global([role="tabpanel"]) { margin: 0; padding: 0 }
h2 { white-space: nowrap }
.close-up p { margin-top: .4rem; font-size: .8rem }

.wall, .mast { fill: none; stroke: var(--side, var(--ink)); stroke-width: 2.5; stroke-linejoin: round }
.mast { stroke-width: 1.5 }
.meeting { fill: var(--ink) }
.chart .now { fill: var(--hot); font-weight: 700 }
.chart .starter { fill: var(--side); font-weight: 700; stroke: var(--paper); stroke-width: 4; paint-order: stroke }
