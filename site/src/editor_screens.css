.editor { max-width: none; gap: 2rem }
small { display: block; color: var(--muted-foreground) }
.classic { padding-block: .45rem }
