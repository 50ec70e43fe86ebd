@import "stet/look";

@palette { color: #0d6f73; gray: warm }

:root {
  --font-heading: "Iowan Old Style", "Palatino Linotype", Georgia, "Liberation Serif", serif;
  --font-sans: -apple-system, "Segoe UI", Roboto, "Liberation Sans", sans-serif;
  --ink: #2c2622;
  --faint: #6a6056;
  --paper: #fffdf8;
  --edge: #e0d5c1;
  --pavement: #ece4d4;
  --you: #0d6f73;
  --rival: #b0305c;
  --hot: #c2490b;
}

html, body, .page { background: #f5eee0; color: var(--ink) }
h2, h3 { font-family: var(--font-heading) }

.you { --side: var(--you) }
.rival { --side: var(--rival) }
.stranger { --side: #bdb4a6 }

.bakery { --shop: #a8641a }
.post_office { --shop: #b93c2e }
.pharmacy { --shop: #3f7f3a }
.box_office { --shop: #71479e }
.station { --shop: #30599c }

.page { max-width: 94rem; margin: 0 auto; padding: .6rem 1.1rem 1rem }
.street { display: grid; gap: .45rem; align-content: start }

@keyframes appear { from { opacity: 0 } }

@media (prefers-reduced-motion: reduce) {
  * { animation: none !important; transition: none !important }
}
