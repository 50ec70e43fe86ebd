.review { animation: appear .6s }
.review h2 { font-size: 1.6rem }
.exact { fill: none; stroke: var(--ink); stroke-width: 2.5; stroke-linejoin: round }
.slip { padding: .4rem .6rem; border-radius: 8px; background: var(--costly-tint); font-size: .82rem }
.receipts :global(:is(tr, td)) { height: auto; padding-block: .15rem }

@media (max-width: 30rem) {
  .receipts { padding-inline: .75rem }
  .receipts :global(:is(th, td)) { padding-inline: .25rem }
}
