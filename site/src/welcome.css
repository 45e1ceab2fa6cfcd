.welcome { display: flex; flex-wrap: wrap; align-items: center; align-content: center; gap: 2rem 4rem; max-width: 64rem; min-height: 100dvh; margin-inline: auto; padding: 1.5rem }
.pitch { flex: 1 1 22rem; display: grid; gap: 1.5rem }
h1 { margin: 0; font-size: clamp(1.9rem, 5vw, 3rem) }
h1 span { color: var(--side) }
ol { display: grid; gap: .5rem; padding-inline-start: 1.3rem; font-size: 1.05rem; color: var(--muted-foreground) }
