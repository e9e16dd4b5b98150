@media screen {
  .packing { width: 58rem; max-width: calc(100vw - 1rem) }
  .running-head { display: none }
}

.paper :global(td.wrap) { min-width: 0 }
.lots :global(td.wrap) { overflow-wrap: anywhere }
.lots :global(:is(th, td:not(.wrap))) { white-space: nowrap }
.tools { margin-bottom: 1rem }
.paper { display: flex; flex-direction: column; gap: 0.9rem }
.parties, .stamp { overflow-wrap: anywhere }
.paper > header { display: flex; flex-wrap: wrap; align-items: baseline; justify-content: space-between; padding-bottom: 0.4rem; border-bottom: 3px double var(--foreground) }
h2 { margin: 0; font-size: 1.7rem }
h3 { margin: 0 0 0.4rem; font-size: 1.05rem; break-after: avoid }
p { max-width: none; margin: 0 }
.draft, .stamp { padding: 0.5rem 0.75rem; border: 2px solid var(--bad); color: var(--bad); font-weight: 650 }
.valid { display: block; white-space: pre-line }
.total { font-weight: 700; text-align: end }
.signatures { display: flex; gap: 3rem; padding-top: 2.5rem; break-inside: avoid }
.signatures span { flex: 1; border-top: 1px solid var(--foreground); font-size: 0.75rem }

@media print {
  /* A dialog that's still fading in would print faintly. */
  .packing { opacity: 1; animation: none; transition: none }
  .tools { display: none }

  /* Room below the signatures could spill onto a page of its own, which would have no head. */
  .packing { padding-bottom: 0 }

  /* A browser repeats a table's head on each page, and leaves room for it. */
  .pages { display: table; width: 100%; table-layout: fixed }
  .running-head { display: table-header-group; break-inside: avoid }
  .running-head p { padding-bottom: 0.6rem; font-weight: 700; text-align: end }

  small { font-size: 8pt }
  .paper :global(:is(td, th)) { min-width: 0; padding-inline: 0.35rem; font-size: 9pt }
}
