.alone { height: 100% }
.with-back { display: grid; grid-template: auto minmax(0, 1fr) / minmax(0, 1fr) }
.with-back > button { justify-self: start; margin: 0.25rem }
