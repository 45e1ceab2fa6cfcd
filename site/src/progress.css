.stage { display: flex; gap: .6rem; max-width: none }
dl { display: grid; grid-template-columns: repeat(3, 1fr); gap: .5rem }
dl > div { display: block }
dt { color: var(--muted-foreground); font-size: .85rem }
dd { margin: 0; font-size: 1.75rem; font-weight: 600; font-variant-numeric: tabular-nums }
