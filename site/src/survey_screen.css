.centered { width: 100%; max-width: 40rem; margin-inline: auto }
hgroup :global(.plan) { margin-top: .5rem }
