.details > div { display: grid; align-content: start; gap: .5rem; padding-inline: 1.25rem; overflow-wrap: anywhere }
.details p { white-space: pre-line }
.details { margin-top: .75rem }
h2 { margin: 0 }
