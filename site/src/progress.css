.stage { display: flex; gap: .6rem; max-width: none }
dl { display: grid; grid-template-columns: repeat(3, 1fr); gap: .5rem }
dl > div { display: block }
dt { color: var(--muted-foreground); font-size: .85rem }
dd { margin: 0; font-size: 1.75rem; font-weight: 600; font-variant-numeric: tabular-nums }
.details > div { display: grid; align-content: start; gap: .5rem; padding-inline: 1.25rem; overflow-wrap: anywhere }
.details p { white-space: pre-line }
.details { margin-top: .75rem }
h2 { margin: 0 }
