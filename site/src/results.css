.finding { display: grid; gap: .4rem; padding: 1.4rem 1.25rem; border-radius: var(--radius); background: var(--secondary); overflow-wrap: anywhere }
.finding h2 { margin: 0; font-size: clamp(1.4rem, 4vw, 1.8rem); font-weight: 400; line-height: 1.2 }
.finding p { color: var(--muted-foreground) }
.planned { display: grid; gap: .35rem; padding-inline: 1.25rem }
.planned h2 { margin: 0 }
.own { align-self: start; background: var(--side-soft); color: var(--foreground) }
.key { font-size: .85rem }
p { max-width: none }
