.term { display: grid; font-weight: 400; line-height: 1.25 }
.term b { font-weight: 600 }
.spread { display: block; max-width: none }
.within { fill: color-mix(in srgb, var(--good) 22%, transparent) }
.beyond { fill: color-mix(in srgb, var(--bad) 18%, transparent) }
line { stroke: var(--foreground) }
path { fill: var(--foreground) }
circle { fill: var(--good); stroke: var(--card) }
circle.above { fill: var(--bad) }
.terms :global(td.wrap) { min-width: 0 }

@container (width < 35rem) {
  .key, .terms :global(:is(th, td):nth-child(4)) { display: none }
}
