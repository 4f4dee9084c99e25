section { padding-top: 0; border-top: 0 }
.entry { display: grid; grid-template-columns: auto minmax(0, 1fr); gap: 1rem; align-items: start; padding: 1rem }
.entry .stack { --gap: .3rem }
.entry .row { justify-content: space-between }
.entry h3 { font-size: 1.1rem }
.tile { display: flex; padding: .6rem; border-radius: var(--radius); background: var(--crop-tint) }
