.outline { display: flex; flex-direction: column; height: 100%; background: var(--card); container-type: inline-size }
.lines { flex: 1; min-height: 0; padding: 0.25rem 0.5rem; scrollbar-gutter: stable }

.line {
  display: grid;
  flex: 1;
  grid-template-columns: minmax(0, 1fr) 3rem 4.25rem 7.25rem 2.75rem 6.75rem;
  gap: 0.4rem;
  align-items: center;
  min-height: 1.6rem;
  font-variant-numeric: tabular-nums;
}

.headings {
  flex: none;
  overflow: hidden;
  padding: 0.5rem 1rem;
  border-bottom: 1px solid var(--border);
  color: var(--muted-foreground);
  font-size: 0.75rem;
  font-weight: 600;
  scrollbar-gutter: stable;
}

.name { display: flex; gap: 0.4rem; align-items: center; min-width: 0 }
.title, .origin { overflow: hidden; text-overflow: ellipsis; white-space: nowrap }
.top { font-weight: 650 }
.blamed .name { color: var(--bad); font-weight: 600 }
.bags, .moisture { text-align: end }
.origin { padding-inline-start: 0.6rem }
.grade { text-align: center }
.schemes { display: grid; grid-template-columns: 1fr 1fr 1.3fr; gap: 3px }

.legend { display: flex; flex-wrap: wrap; gap: 0.25rem 1rem; margin: 0; padding: 0.5rem 1rem; border-top: 1px solid var(--border); color: var(--muted-foreground); font-size: 0.75rem }
.legend > span { display: flex; gap: 0.35rem; align-items: center }
.tally { margin-inline-start: auto }

/* Where there's no room for a status's words, its icon stands for them. */
@container (width < 52rem) {
  .name :global(.badge) { position: relative; padding-inline: 0.2rem }
  .name :global(.badge span) { position: absolute; width: 1px; overflow: hidden; clip-path: inset(50%) }
}

@container (width < 44rem) {
  .line { grid-template-columns: minmax(0, 1fr) 2.6rem 3.4rem 6.4rem 2.25rem 5.75rem; gap: 0.3rem }
  .line:not(.headings) { font-size: 0.82rem }
}

@container (width < 38rem) {
  .line { grid-template-columns: minmax(0, 1fr) 2.6rem 2.25rem 5.75rem }
  .moisture, .origin { display: none }
}
