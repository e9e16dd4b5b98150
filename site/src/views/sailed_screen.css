.sailed { height: 100%; overflow-y: auto; padding: 1.25rem }
.sailed > :global(*) { margin-block: 0 0.6rem }
.opened { display: grid; grid-template: auto minmax(0, 1fr) / minmax(0, 1fr); max-width: 60rem; height: 100%; margin-inline: auto }
.opened > button { justify-self: start; margin: 0.25rem }
