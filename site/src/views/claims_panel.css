.floor { display: flex; flex-wrap: wrap; gap: 0.5rem 0.75rem; align-items: end }
.pile { display: grid; grid-template-columns: minmax(0, auto); gap: 0; justify-items: center; width: auto; max-width: 100%; padding: 0; --sack: var(--jute) }
.pile:hover { filter: brightness(1.08) }
.pile small { width: 100%; border-top: 3px solid light-dark(#6b4a2b, #7d6650); color: var(--muted-foreground); text-align: center }
.flagged { --sack: light-dark(#c9473b, #e0665a) }
.flagged small { color: var(--bad); font-weight: 700 }

/* The sacks are stacked from the pallet upward. */
.sacks { display: flex; flex-wrap: wrap-reverse; justify-content: center; max-width: 100%; font-size: 14px }
.sacks i { width: calc(1em - 1px); height: 0.5em; margin: 0 0.5px 1px; border-radius: 4px / 3px; background: var(--sack); box-shadow: inset 0 -2px 0 #0002; transition: background 0.25s }

@container (width < 41rem) {
  .sacks { font-size: 12px }
}

.caption { color: var(--muted-foreground); font-size: 0.8rem }
.claims { display: grid; grid-template-columns: repeat(auto-fill, minmax(max(10rem, 30%), 1fr)); gap: 0.5rem }

.claim { display: grid; grid-template-columns: auto 1fr; gap: 0 0.4rem; align-content: start; align-items: center; padding: 0.4rem 0.55rem; border: 1px dashed var(--input); border-radius: var(--radius); color: var(--muted-foreground); font-size: 0.8rem; text-align: start }
.claim strong { font-weight: 500; text-decoration: line-through }
.claim small { grid-column: 2 }
.claim small span { white-space: nowrap }
.claim.holds { border: 1px solid var(--good); background: color-mix(in srgb, var(--good) 8%, var(--card)); color: var(--good) }
.claim.holds strong { font-weight: 650; text-decoration: none }
.claim[aria-pressed=true] { box-shadow: 0 0 0 3px var(--pod) }
