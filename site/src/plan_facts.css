.plan { display: flex; flex-wrap: wrap; gap: .35rem 1.5rem }
p { display: flex; gap: .5rem; max-width: none; margin: 0; overflow-wrap: anywhere }
p :global(svg) { flex: none; margin-top: .2rem; color: var(--muted-foreground) }
