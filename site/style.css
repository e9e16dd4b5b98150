@import "stet/look";

@palette { color: #7a3e1d; gray: warm }

:root {
  --font-heading: "Iowan Old Style", "Palatino Linotype", Palatino, Georgia, serif;
  --radius: 6px;
  --background: light-dark(#faf5ec, #191411);
  --husk: #33190c;
  --pod: #f0b440;
  --jute: light-dark(#c9a671, #9c7f52);
  --good: light-dark(#24703c, #7fd19a);
  --bad: light-dark(#b3261e, #ff9288);
}

.app { display: flex; flex-direction: column }
.app > main { flex: 1; min-height: 0 }
.screen { height: 100%; margin: 0; padding: 0 }

@media screen {
  .app { height: 100dvh }
}

@media print {
  :root { --background: white }
  .app:has(> dialog) > :not(dialog), .toasts { display: none }
}

.masthead { display: flex; flex-wrap: wrap; gap: 0.25rem 1.5rem; align-items: center; padding: 0.5rem 1rem; border-bottom: 3px solid var(--pod); background: var(--husk); color: #fbf1e0 }
.masthead h1 { display: flex; gap: 0.5rem; align-items: center; margin: 0; font-size: 1.2rem }
.masthead [role=tablist] { border: 0; box-shadow: none }
.masthead h1 svg { color: var(--pod) }
.notice { max-width: none; margin: 0; padding: 0.35rem 1rem; background: color-mix(in srgb, var(--pod) 30%, var(--card)); font-size: 0.8rem }

@media (width < 66rem) {
  .masthead .row { gap: 0 }
  .opener { padding-inline: 0.55rem }
  .opener span { display: none }
}

@media (width < 40rem) {
  .masthead { gap: 0; padding: 0.5rem 0.75rem 0.25rem }
  .masthead [role=tablist] { gap: 0.7rem }
  .masthead h1 { width: 100% }
}

/* A certificate's initials. */
.mark { padding: 0 0.3rem; border: 1px solid transparent; border-radius: 4px; color: white; font-size: 0.65rem; font-weight: 700; line-height: 1.05rem; text-align: center }
.mark.fairtrade { background: #17699c }
.mark.rainforest { background: #24703c }
.mark.organic { background: #7b4397 }
s.mark { border: 1px dashed var(--muted-foreground); color: var(--muted-foreground); font-weight: 500 }
.numeral { font-family: var(--font-heading); font-weight: 700 }

.details { display: flex; flex-direction: column; gap: 1.4rem; height: 100%; overflow-y: auto; padding: 1.25rem clamp(1rem, 3%, 2rem) 4rem; outline: none; container-type: inline-size; overflow-wrap: break-word }
.details > * { flex: none }
.details > header { display: flex; flex-wrap: wrap; gap: 0.6rem 1rem; align-items: start; justify-content: space-between }
.details p.plan, .details section p { margin: 0 }
.details hgroup { min-width: 0 }
.details h2 { font-size: 1.6rem }
.details > section { display: grid; grid-template-columns: minmax(0, 1fr); gap: 0.6rem }
.details h3 { display: flex; flex-wrap: wrap; gap: 0 0.6rem; align-items: baseline; margin: 0; font-size: 1.15rem }
.details h3 small { color: var(--muted-foreground); font: 0.8rem var(--font-sans) }

.facts { display: grid; grid-template-columns: repeat(auto-fit, minmax(6.4rem, 1fr)); gap: 0.6rem; margin: 0 }
.facts dt { color: var(--muted-foreground); font-size: 0.75rem }
.facts dd { margin: 0; font-weight: 600 }

h2, h3 { font-family: var(--font-heading) }

/* The palette's own tint is too close to the red that marks a fault. */
.app [role=treeitem][aria-selected=true] { background: color-mix(in srgb, var(--pod) 24%, var(--card)) }

/* A step that the page offers to take. */
.plan { display: flex; flex-wrap: wrap; gap: 0.6rem 1rem; align-items: center; justify-content: space-between; padding: 0.7rem 0.85rem; border: 1px solid var(--pod); border-radius: var(--radius); background: color-mix(in srgb, var(--pod) 16%, var(--card)) }

dialog form h2 { font-size: 1.35rem }
dialog.entry { width: 44rem; max-width: calc(100vw - 1rem) }
.entry .problem { position: sticky; bottom: 0 }
.entry fieldset { display: grid; grid-template-columns: minmax(0, 1fr); gap: 0.6rem }
.entry .row { column-gap: 1.5rem }
.entry legend { font-weight: 700 }
.entry legend small { color: var(--muted-foreground); font-weight: 400 }
.fields { display: grid; grid-template-columns: repeat(2, minmax(0, 1fr)); gap: 0.6rem 0.75rem; align-items: end }
.fields :is(input, select) { width: 100%; min-width: 0 }
.labelled { display: grid }
.labelled > label { margin-bottom: 0.375rem }
.labelled > small { margin-top: 0.375rem }

@media (width >= 44rem) {
  .fields { grid-template-columns: repeat(3, minmax(0, 1fr)) }
  .fields.certificate { grid-template-columns: 10.5rem minmax(0, 1fr) 9rem 9rem auto }
}

/* A dialog that's read from top to bottom. */
dialog.topics { width: 42rem; max-width: calc(100vw - 1rem) }
.topics h2 { outline: none; font-size: 1.35rem }
.topics h3 { margin: 1.1rem 0 0.4rem; font-size: 1.05rem }
.topics > p { margin: 0.4rem 0 0.6rem }
.topics .empty { padding: 1.25rem }
.topics footer { display: flex; justify-content: end; margin-top: 1rem }
