.ballot { --gap: 1.5rem; width: 100%; max-width: 40rem; margin-inline: auto; padding: clamp(1.25rem, 4vw, 2.25rem); overflow-wrap: anywhere }
.introduction, h2 { font: 400 1.35rem/1.35 var(--font-heading); white-space: pre-line }
h2 { font-size: clamp(1.35rem, 4vw, 1.65rem); outline: none; text-wrap: pretty }
button { width: 100%; min-height: 2.9rem; font-size: 1rem }
small { text-align: center }

.terms { display: grid; gap: .9rem; padding: 0 }
.terms li, .sealed { display: flex; gap: .75rem; margin: 0; color: var(--muted-foreground) }
.terms :global(svg), .sealed :global(svg) { flex: none; margin-top: .2rem }
.sealed { padding: 1rem; border: 1px dashed var(--input); border-radius: var(--radius) }

.choices { display: grid; gap: .5rem }
.choice { display: flex; align-items: center; gap: .75rem; width: 100%; padding: .85rem 1rem; border: 1px solid var(--border); border-radius: var(--radius); font-size: 1rem }
label.choice { cursor: pointer }
label.choice:hover { background: var(--muted) }
label.choice:has(:checked) { border-color: var(--foreground); background: var(--secondary) }
.given { border-color: transparent; background: var(--success-soft); color: var(--success) }
.choice input { margin: 0 }
