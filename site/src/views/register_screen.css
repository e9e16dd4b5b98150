.register { height: 100%; overflow-y: auto; padding: 1.25rem }
.marks { display: grid; grid-template-columns: 2rem 2rem 2.5rem; gap: 3px }

/* A name keeps its line unless it's very long. The columns sit closer, to make room. */
.name { width: max-content; max-width: 12rem }

@media (width >= 900px) {
  .register :global(:is(td, th):not(:first-child, :last-child)) { padding-inline: 0.4rem }
}
