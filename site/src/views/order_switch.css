.order-switch { display: flex; flex-wrap: wrap; align-items: center; gap: 0 .3rem; padding-inline: .2rem }
.order-switch, label { font-size: .875rem; line-height: 1.4 }
span { color: var(--faint) }
