.register { height: 100%; overflow-y: auto; padding: 1.25rem }
.marks { display: grid; grid-template-columns: 2rem 2rem 2.5rem; gap: 3px }
